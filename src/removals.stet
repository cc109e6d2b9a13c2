// The log's line for each manhole or pipe that's removed. It's saved as a job in the removal's own
// transaction, since `log_after_commit` writes nothing after a crash or a commit's lost reply.
import json { Json }
import system { LogField, LogRecord }
import server/db { Tx }
import server/jobs { Job }
import server/jobs_sql
import ./access { Recorder }

pub type Kind = manhole | pipe

// `recorded` is the JSON that would record it again.
data Removal { kind: Kind, recorded: Map<Text, json.Tree> }
Removal is Json { is_saved = true }

// A job's owner is the id of whoever made the removal.
data Removals {}

Removals is jobs_sql.Queue<Text> {
  name = "removals"
  Value = Removal
}

pub fn note<T: Json>(edit tx: Tx, recorder: Recorder, kind: Kind, removed: T) {
  recorded = json.decode<Map<Text, json.Tree>>(json.encode(removed))
  Removals {}.add(edit tx, recorder.id, Removal { kind, recorded })
}

// Logs the queued removals until the server stops.
pub fn log_queued() {
  Removals {}.run_calls(:exact, log, jobs.Options { give_up: :not_ever })
}

// A log line would escape the quotes of JSON that's put in it as a text. So the whole line is JSON,
// with what was recorded as an object inside it.
fn log(by: Text, job: Job<Removal>) {
  kind = job.value.kind
  recorded = job.value.recorded.entry_list()
  names: List<LogLine> = recorded.map(field => "{kind}.{field.key}")
  var fields: List<LogField> = [LogField.text("by", by)]
  for i, field in recorded {
    match field.value {
      :null => {}
      :text(text) => fields.push(LogField.text(names[i], text))
      else => {
        number = field.value.as_int() else panic("a crew only records texts and whole numbers")
        fields.push(LogField.number(names[i], number))
      }
    }
  }

  Log.line(LogRecord("removed", fields: fields).json(job.added_at, groups: ["{kind}"]))
}
