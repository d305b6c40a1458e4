// Builds a center's file.
import json
import server/scenarios { peer_address }

// A family, as a center's file or a record lists it.
pub data Kin { name: Text, weight: Int = 1, models: List<Text> }

// Each model is its own family, of weight 1.
pub fn lone_families(models: [Text]) -> List<Kin> {
  models.map(model => Kin { name: model.lower_ascii(), models: [model] })
}

// `model_json` writes one model. Some tests replace pieces of this text, so its spacing matters.
pub fn Kin.text(self, model_json: fn(Str) -> Text) -> Text {
  listed = @models.map(model => model_json(model)).join(", ")
  "\{\"name\": \"{@name}\", \"weight\": {@weight}, \"models\": [{listed}]}"
}

// `rules` is what goes between the braces of the file's rules.
pub data Center { families: List<Kin>, rules: Text = "", has_one_server: Bool = false }

pub fn Center.file(self) -> Text {
  listed = @families.map(family => family.text(model => {
    feed = if @has_one_server { "{peer_address("shared")}/{model}" } else { peer_address(model) }
    json.object().put("name", model).put("feed", feed).finish()
  }))

  "\{\"rules\": \{{@rules}}, \"families\": [\n{listed.join(",\n")}\n]}"
}

pub const usual_center = Center {
  families: [
    Kin { name: "atlas", models: ["atl", "ate"] },
    Kin { name: "boreas", models: ["bor"] },
  ],
  rules: `"hours": [12, 24]`,
}

// Each model is its own family, and they all share a server.
pub fn on_one_server(models: [Text], rules: Str = "") -> Center {
  Center { families: lone_families(models), rules, has_one_server: true }
}
