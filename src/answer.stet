// What came of asking for a run, and whether it's a sound one. A feed and a record are judged
// alike.
import json { RawJson }
import printf
import ./center { Hour, Name, Rules }
import ./forecast { Fault, Label }
import ./runs { Run, Storm }

// A feed gives a whole file, and a record has just its points.
pub type Answer = file(List<u8>) | points(RawJson) | setback(Setback)

// Why asking for a run didn't bring one. A record has only the words.
pub type Setback = not_published | feed_failed(Text) | refused(Fault) | recorded(Text)

// Finishes a sentence that begins with the run. Whoever chose the words can't add lines to a draft.
pub Setback is Shown {
  fn text(self) -> Text {
    words: Text = match self {
      :not_published => "wasn't published when last asked for"
      :feed_failed(why) => "couldn't be fetched: {why}"
      :refused(fault) => "was refused: {fault}"
      :recorded(reason) => reason
    }

    printf.replace_control_chars(words)
  }
}

// Returns this model's run of this age, or fails with the Setback that kept it from being had.
pub fn Answer.run(self, model: Name, age: Hour, storm: Storm, rules: Rules) -> Run {
  label = Label { model, storm: storm.id, start: storm.run_start(age) }
  {
    path = match self {
      :file(body) => forecast.read(body, label, age, rules)
      :points(points) => forecast.read_points(points, label, age, rules)
      :setback(setback) => fail setback
    }

    Run(path, age, storm, rules)
  } catch Fault(fault) {
    fail Setback.refused(fault)
  }
}
