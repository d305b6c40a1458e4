// Saving a draft with --out, and its record with --record.
import json
import tasks
import time
import server/scenarios { Peers, read_file, run_command, set_disk_fault, write_file }
import ./helpers/centers { usual_center }
import ./helpers/fake_feeds { Feeds, Posting, nine }
import ./helpers/postings { all_but_one, short_copy, westward, whole_copy }
import ./helpers/tool { arguments, with_feed_of_b, with_feeds, with_no_feeds }

with scenarios
with Peers = Feeds {}

// ## Drafts

test "a saved draft isn't replaced when the late run comes and the command is run again" {
  with_feeds(all_but_one() + [Posting { ..westward("bor", 0, 21.0), from: 11m }], () => {
    first = run_command("{arguments} --out draft.txt")
    issued = read_file("draft.txt") else panic("it was saved")
    expect first.exit_code == 0 and first.stdout == "" and issued.contains("2 new, 1 standing in")

    again = run_command("{arguments.replace("T09:10", each("T09:10", "T09:20"))} --out draft.txt")
    expect again.exit_code == 2 and read_file("draft.txt") == issued
  })
}

test "of two commands at once, one saves its draft and the other prints its own" {
  with_feeds(all_but_one(), () => {
    both = simulate(
      only: [],
      () => tasks.map_index(
        2,
        _ => run_command("{arguments.replace("T09:10", "T09:01")} --out draft.txt"),
      ),
    )
    expect both.map(run => run.exit_code).sorted() == [0, 3]
    expect both.map(run => run.stdout).join("") == read_file("draft.txt")
  })
}

test "a draft that can't be saved is printed" {
  with_feeds(all_but_one(), () => {
    set_disk_fault(:full)
    run = run_command("{arguments} --out draft.txt")
    expect run.exit_code == 3 and run.stdout.contains("20.00N 62.00W")
    expect read_file("draft.txt") is none
  })
}

test "a draft whose folder is missing is printed" {
  with_feeds(all_but_one(), () => {
    run = run_command("{arguments} --out missing/draft.txt")
    expect run.exit_code == 3 and run.stdout.contains("20.00N 62.00W")
  })
}

test "a file that's in the way is found at the start, however far off the cutoff is" {
  with_no_feeds(() => {
    write_file("drafts/draft.txt", "issued\n")
    run = run_command(
      "{arguments.replace("2027-03-01T09:10", "2099-01-01T00:00")} --out drafts/draft.txt"
    )
    expect run.exit_code == 2 and run.stdout == "" and run.stderr.contains("exists")
    expect read_file("drafts/draft.txt") == "issued\n"
  })
}

// ## Records

fn saved_record() -> Text { read_file("record.json") else panic("it was saved") }

test "a record lists what came of one model in order, without repeats or addresses" {
  postings = [
    Posting { ..whole_copy(0), from: 1m, status: 503 },
    Posting { ..short_copy(0), from: 2m },
    Posting { ..whole_copy(0), from: 3m },
  ]
  with_feed_of_b(postings, () => {
    expect run_command("{arguments} --record record.json").exit_code == 0
    expect not saved_record().contains("http") and not saved_record().contains("feed")

    written = json.parse(saved_record())
    news = written.at("replies")
      .items()
      .filter(reply => {
        reply.at("model").text() == "b" and reply.at("start").text().contains("T06")
      })
      .map(reply => {
        arrived = time.parse(reply.at("arrived").text()) else panic("it's a time")
        what = reply.at("reason").opt_text() else "{reply.at("points").items().count()} points"
        "{(arrived - nine()).seconds() / 60} {what}"
      })

    expect news == [
      "0 wasn't published when last asked for",
      "1 couldn't be fetched: status 503",
      "2 5 points",
      "3 13 points",
    ]
  })
}

test "recording changes neither the draft nor its exit code" {
  postings: List<Posting> = each(all_but_one(), [])
  with_feeds(postings, () => {
    plain = run_command(arguments)
    recorded = run_command("{arguments.replace("T09:10", "T09:20")} --record record.json")
    expect 20m <= Clock.now() - nine() < 20m + 1s
    expect recorded.stdout == plain.stdout.replace("09:10", "09:20")
    expect recorded.exit_code == plain.exit_code and saved_record().contains("replies")
  })
}

test "a record that would replace a file or the draft is refused at the start" {
  (options, cause) = each(
    ("--record center.json", "already exists"),
    ("--record same.txt --out same.txt", "same file"),
    ("--record ./same.txt --out same.txt", "same file"),
    ("--record missing/same.txt --out missing/same.txt", "same file"),
  )
  with_feeds(all_but_one(), () => {
    run = run_command("{arguments} {options}")
    expect run.exit_code == 2 and run.stdout == "" and run.stderr.contains(cause)
    expect Peers.requests.is_empty()
    expect read_file("center.json") == usual_center.file() and read_file("same.txt") is none
  })
}

test "a record that can't be saved gives exit code 3, and the draft goes out all the same" {
  postings: List<Posting> = each(all_but_one(), [])
  with_feeds(postings, () => {
    run = run_command("{arguments} --out draft.txt --record missing/record.json")
    expect run.exit_code == 3 and run.stderr.contains("the record couldn't be saved")
    expect run.stdout == "" and read_file("draft.txt")?.starts_with("DRAFT") == true
  })
}

test "the record is saved even if the draft can't be" {
  with_feeds(all_but_one(), () => {
    run = run_command("{arguments} --out missing/draft.txt --record record.json")
    expect run.exit_code == 3 and run.stdout.contains("20.00N 62.00W")
    expect saved_record().contains("replies")
  })
}

test "if neither can be saved, both are reported" {
  with_feeds(all_but_one(), () => {
    set_disk_fault(:full)
    run = run_command("{arguments} --out draft.txt --record record.json")
    expect run.exit_code == 3 and run.stdout.contains("20.00N 62.00W")
    expect run.stderr.contains("the draft couldn't be")
      and run.stderr.contains("the record couldn't")
    expect read_file("record.json") is none
  })
}

test "of two commands at once, one saves its record and both print their drafts" {
  with_feeds(all_but_one(), () => {
    command = "{arguments.replace("T09:10", "T09:01")} --record record.json"
    both = simulate(only: [], () => tasks.map_index(2, _ => run_command(command)))
    expect both.map(run => run.exit_code).sorted() == [0, 3]
    expect both.all(run => run.stdout.contains("20.00N 62.00W"))
    expect json.parse(saved_record()).at("storm").text() == "AL09"
  })
}
