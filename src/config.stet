// Reads the center's file, which lists its families, their models' feeds and its rules.
import error
import json { Json }
import settings
import system { Setting }
import web
import ./center { Family, Model, Name, Rules, Weight }

pub data File is Json { families: List<ListedFamily>, rules: Rules = Rules {} }
pub data ListedFamily is Json { name: Name, weight: Weight, models: ListedModels }
pub data ListedModel is Json { name: Name, feed: Setting }
pub type ListedModels = List<ListedModel> where it.size > 0, "can't be empty"

// Where a model publishes its runs.
pub data Feed { model: Model, site: web.Site }

// Returns each model's feed, in the file's order. Fails if the file would let a model or a family
// count twice, or could never give a combined position.
pub fn File.feeds(self) -> List<Feed> {
  // Each listed model has a feed, and the name and weight of the family that it's listed under.
  claim if succeeds {
    result.map(feed => feed.model) == @families.flat_map(listed => listed_models(listed))
  }

  // Weights go by the whole family, and the minimum by its name, so a name mustn't have two
  // weights.
  claim if succeeds { @families.all_distinct(family => family.name) }

  check_names(
    @families.map(family => family.name),
    @families.flat_map(family => family.models.map(model => model.name)),
    @rules,
  )

  var feeds = List<Feed>()
  for listed in @families {
    family = Family { name: listed.name, weight: listed.weight }
    for model in listed.models {
      feeds.push(Feed { model: Model { name: model.name, family }, site: model.site() })
    }
  }

  feeds
}

// A record's families and models have to pass this too.
pub fn check_names(families: [Name], models: [Name], rules: Rules) {
  claim if succeeds { families.all_distinct(name => name) }

  if repeated(families) is some(name) { fail error.other("the family {name} is listed twice") }
  if repeated(models) is some(name) { fail error.other("the model {name} is listed twice") }
  if families.size < rules.min_families {
    fail error.other("a combined position needs {rules.min_families} families, so list more")
  }
}

pub spec fn listed_models(listed: ListedFamily) -> [Model] {
  family = Family { name: listed.name, weight: listed.weight }
  listed.models.map(model => Model { name: model.name, family })
}

fn ListedModel.site(self) -> web.Site {
  url = settings.parse_url(@feed) else fail error.other("the feed of {@name} isn't an HTTP address")
  web.site(url) catch e { fail error.other("the feed of {@name} can't be used: {e}") }
}

// Names that differ only in their capitals are taken for the same one.
fn repeated(names: [Name]) -> Name? {
  claim if result is none { names.all_distinct(name => name) }

  var seen = Set<Text>()
  for name in names {
    if not seen.add(name.lower_ascii()) { return name }
  }

  none
}
