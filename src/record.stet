// The record of a draft: all that it was made from, as one JSON object.
import json { Json, RawJson }
import ./center { Name, Rules, Weight }
import ./draft { Draft }
import ./forecast { PublishedPoint }
import ./geo { Position }
import ./inbox { Reply }
import ./runs { WholeHour }

pub data Record {
  storm: Name,
  time: WholeHour,
  observed: Place,
  cutoff: Moment,
  families: List<RecordedFamily>,
  rules: Rules = Rules {},
  replies: List<RecordedReply>,
}

pub data Place { lat: F64, lon: F64 }
pub data RecordedFamily { name: Name, weight: Weight, models: ModelNames }
pub type ModelNames = List<Name> where it.size > 0, "can't be empty"

// `points` is as in a feed's file.
pub data RecordedReply {
  model: Name,
  start: Moment,
  arrived: Moment,
  points: RawJson? = none,
  reason: Text? = none,
}

pub Record is Json { is_saved = true }

pub fn text(draft: Draft) -> Text {
  models = draft.received.entries.map(entry => entry.model)
  families = models.chunks_by(model => model.family).map(kin => RecordedFamily {
    name: kin[0].family.name,
    weight: kin[0].family.weight,
    models: kin.map(model => model.name),
  })

  whole = Record {
    storm: draft.storm.id,
    time: draft.storm.time,
    observed: place(draft.storm.position),
    cutoff: draft.received.cutoff,
    families,
    rules: draft.rules,
    replies: draft.received.replies.map(reply => recorded(reply, draft)),
  }

  json.encode(whole) + "\n"
}

fn recorded(reply: Reply, draft: Draft) -> RecordedReply {
  heading = RecordedReply {
    model: draft.received.entries[reply.index].model.name,
    start: draft.storm.run_start(reply.age),
    arrived: reply.time,
  }

  match reply.news {
    :reason(reason) => RecordedReply { ..heading, reason }
    :held(path) => {
      points = path.points.map(point => {
        Place { lat, lon } = place(point.position)
        PublishedPoint { hour: point.hour, lat, lon }
      })

      RecordedReply { ..heading, points: json.encode_raw(points) }
    }
  }
}

fn place(position: Position) -> Place {
  Place {
    lat: F64(position.latitude) / F64(geo.degree),
    lon: F64(position.longitude) / F64(geo.degree),
  }
}
