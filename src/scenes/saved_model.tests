// Any mix of commands and power cuts, against a plain list of each kit's readings.
import server/scenarios { power_loss, start }
import ../main { with_server }
import ./crew { new_kit, send, upload }

with scenarios

type Household = a | ab  // One name begins with the other.
type Date = Int where 1 <= it <= 3
data Entry { date: Date, is_late: Bool, is_lit: Bool }
type Entries = List<Entry> where it.size <= 4

type Action =
  | set_kit(Household)
  | upload(Household, Entries)
  | forget(Household, Date, Date)
  | cut_power

type Actions = List<Action> where it.size <= 12

// The readings are in the first and last seconds of their days.
fn Entry.line(self) -> Text {
  "2027-01-0{@date}T{if @is_late { "23:59:59" } else { "00:00:00" }}+06:00 12 0 {if @is_lit { 1 } else { 0 }}"
}

fn has_conflict(entries: [Entry]) -> Bool {
  entries.any(entry => entries.has(Entry { ..entry, is_lit: not entry.is_lit }))
}

// Takes the action on the server and on the model, and compares their replies.
fn act(edit model: Map<Household, List<Entry>>, connection: Str, action: Action) {
  match action {
    :set_kit(home) => {
      expect send(connection, new_kit.replace("rahima", home.name)) == "OK"
      _ = model.get_or_insert(home, [])
    }
    :upload(home, sent) => {
      lines = ["UPLOAD {home.name}"] + sent.map(entry => entry.line())
      reply = send(connection, "{lines.join("\n")}\nEND")
      edit saved = model.get(home) else {
        expect reply.starts_with("ERR missing ")
        return
      }

      if has_conflict(saved + sent) {
        expect reply.starts_with("ERR conflict ")
        return
      }

      size_before = saved.size
      for entry in sent { _ = saved.push_unique(entry) }
      added = saved.size - size_before
      expect reply == "OK added={added} repeated={sent.size - added} blank=0"
    }
    :forget(home, one, other) => {
      (from, through) = (min(one, other), max(one, other))
      reply = send(connection, "FORGET {home.name} 2027-01-0{from} 2027-01-0{through}")
      edit saved = model.get(home) else {
        expect reply.starts_with("ERR missing ")
        return
      }

      expect reply == "OK removed={saved.count(entry => from <= entry.date <= through)}"
      saved.retain(entry => not (from <= entry.date <= through))
    }
    :cut_power => {
      power_loss()
      start([])
    }
  }
}

test "after any mix of commands and power cuts, each kit has its own readings" (actions: Actions) {
  with_server(() => {
    var model = Map<Household, List<Entry>>()
    for step, action in [Action.set_kit(:a)] + actions {
      act(edit model, "crew-{step}", action)
      kits = send("checker-{step}", "KITS").lines()
      expect kits.size == 1 + model.size
      for home, saved in model {
        expect kits.any(
          line => line.starts_with("{home.name} ") and line.ends_with(" readings={saved.size}")
        )
        listed = send("checker-{step}", "DAYS {home.name}")
        for date in 1..=3 {
          (_, rest) = listed.cut_text("2027-01-0{date} readings=")
          expect (rest else "0 ").starts_with("{saved.count(entry => entry.date == date)} ")
        }
      }
    }
  })
}
