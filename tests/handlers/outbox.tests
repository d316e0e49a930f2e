// A shop that writes a row to an outbox for each request, with a choice of workers and of flaws.

import sendtwice { Call, Handler, Report, State, Step, Worker, WorkerCall, WorkerStep, check }
import ../helpers/scripts { a_and_b }

pub type Mailing =
  | relay               // Reads the oldest row, mails it with its key, and removes it.
  | relay_without_keys  // The mailer keeps no keys.
  | relay_that_removes_first
  | relay_that_removes_the_oldest
  | quick            // Removes a row and mails it, in one step.
  | leasing          // Leases a row, and then mails it with no key and removes it.
  | careful_leasing  // The same, unless the row is gone.
  | moving           // Reads a row, and then sets the address to its body and removes it.
  | careful_moving   // The same, unless the row is gone.
  | always_waiting
  | spinning

pub type Adding = once | until_mailed | unless_queued | before_refusing | on_the_third_copy

pub data Row { key: Text, body: Int, due: Duration }
pub type Job = look | send(Row) | remove(Row)
data Record { body: Int, at: Duration, copies: Int = 0 }

Row is Shown {
  fn text(self) -> Text { @key }
}

Job is Worker { first_stage = :look }

pub data Outbox {
  mailing: Mailing,
  adding: Adding = :once,
  // How long a row waits before it's due, and how long it's leased for.
  delay: Duration = 0s,
  lease: Duration = 30s,
  // The age at which the worker drops a record.
  sweeps_at: Duration? = none,
  is_in_memory: Bool = false,
  after_a_crash: Mailing? = none,
  records: Map<Text, Record> = Map(),
  rows: List<Row> = [],
  mailed: Set<Text> = Set(),
  address: Int = 0,
}

pub Outbox is Handler {
  Body = Int
  Reply = Text
  Effect = Text
  Stage = Int
  WorkerStage = Job

  first_stage = 1

  fn step(edit self, edit call: Call<Int, Text>, _stage: Int) -> Step<Int, Text> {
    edit record = @records.get_or_insert(call.key, Record { body: call.body, at: call.now })
    record.copies += 1
    copies = record.copies
    is_altered = record.body != call.body
    adds_again = match @adding {
      :once => false
      :until_mailed => not is_altered and not @mailed.has(call.key)
      :unless_queued => not is_altered and not @has_row(call.key)
      :before_refusing => is_altered
      :on_the_third_copy => not is_altered and copies == 3
    }

    if copies == 1 or adds_again {
      @rows.push(Row { key: call.key, body: call.body, due: call.now + @delay })
    }

    if is_altered { :refuse } else { :reply("ok") }
  }

  fn work(edit self, edit call: WorkerCall<Text>, job: Job) -> WorkerStep<Job> {
    match job {
      :look => @look(edit call)
      :send(row) => @send(edit call, row)
      :remove(row) => {
        if @mailing != :relay_that_removes_the_oldest {
          @remove(row)
        } else if not @rows.is_empty() {
          _ = @rows.remove(0)
        }

        :next(:look)
      }
    }
  }

  fn state(self) -> State { Map.of_pairs([("address", "{@address}")]) }

  fn restart(edit self) {
    if @is_in_memory { @rows.clear() }
    if @after_a_crash is some(mailing) { @mailing = mailing }
  }
}

fn Outbox.look(edit self, edit call: WorkerCall<Text>) -> WorkerStep<Job> {
  if @mailing == :always_waiting { return :wait }
  if @mailing == :spinning { return :next(:look) }
  if @sweeps_at is some(age) { @records.retain((_, record) => call.now - record.at < age) }

  row = @rows.first() else return :done
  if call.now < row.due { return :busy }
  match @mailing {
    :quick => return @send(edit call, row)
    :relay_that_removes_first => @remove(row)
    :leasing | :careful_leasing => @rows[0].due = call.now + @lease
    else => {}
  }

  :next(:send(row))
}

fn Outbox.send(edit self, edit call: WorkerCall<Text>, row: Row) -> WorkerStep<Job> {
  if @mailing is :careful_leasing | :careful_moving and not @has_row(row.key) {
    return :next(:look)
  }

  match @mailing {
    :moving | :careful_moving => @address = row.body
    :quick | :leasing | :careful_leasing => @mail(edit call, row)
    else => {
      if @mailing == :relay_without_keys or not @mailed.has(row.key) { @mail(edit call, row) }
      return :next(:remove(row))
    }
  }

  @remove(row)
  :next(:look)
}

fn Outbox.mail(edit self, edit call: WorkerCall<Text>, row: Row) {
  call.emit("mail {row.body}")
  @mailed.add(row.key)
}

fn Outbox.has_row(self, key: Str) -> Bool { @rows.any(row => row.key == key) }

fn Outbox.remove(edit self, row: Row) {
  if @rows.find_where(other => other.key == row.key) is some(at) { _ = @rows.remove(at) }
}

pub fn check_outbox(outbox: Outbox) -> Report { check(outbox, a_and_b, memory: 24h) }
