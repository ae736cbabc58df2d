// Keeps the engine in a folder. Its journal has a snapshot, and then a record of the changes that
// each turn made. Runs take turns, and each turn begins by reading what the others have added.
import bytes { Bytes }
import io
import ./engine { Change, Engine }
import ./frames
import ./names { Editor, Headword }
import ./transaction { Revision }
import ./workspace { Workspace }

const signature = "pirwa journal 1\n"

// Below these, a journal is too quick to open for compacting it to help.
const min_bytes_to_compact = 1 << 16
const min_time_to_compact = 500ms
const min_items_to_compact = 250_000

data Snapshot { state: Engine }
Snapshot is Bytes { is_saved = true }

data Record { changes: List<Change> }
Record is Bytes { is_saved = true }

pub type Store {
  folder: Path,
  workspace: Workspace = Workspace.new(),
  snapshot_end: Size = 0,
  snapshot_items: Int = 0,
  snapshot_time: Duration = 0s,   // how long it took this run to decode or encode
  replay_time: Duration = 0s,     // how long it took this run to replay or make the records
  end: Size = 0,                  // where the last record that's in the workspace ends
  bookmark: io.Bookmark? = none,  // Without one, the next turn reads everything again.
}

// The journal was replaced by one that lacks work which this run had seen.
pub data LostWork {}

pub fn Store.open(folder: Path) -> Store {
  io.make_folders(folder)
  Store { folder }
}

// Runs `work` while no other run can. Its changes are saved together or not at all, and both they
// and all that it saw are on the disk when this returns. If it fails, the run has to stop.
pub fn Store.take_turn(edit self, work: fn(edit Workspace)) {
  _lock = io.lock("{@folder}/")
  path: Path = "{@folder}/journal"
  if not io.exists(path) {
    if @end > 0 { fail io.error(path, :missing) }  // An earlier turn read it.
    io.save(path, journal_of(Engine.new()))
  }

  var journal = io.open_appender(path, @bookmark.take())
  match journal.change {
    :same => {}
    :grown(_) => @catch_up(edit journal)
    :other => {
      seen = replace(edit @workspace, Workspace.new())
      @load_snapshot(journal.file)
      io.sync_parent(path)  // The run that made the file may have been killed before it did this.
      @catch_up(edit journal)
      if not could_follow(seen.state, @workspace.state) { fail LostWork {} }
    }
  }

  started = Clock.monotonic()
  work(edit @workspace)
  changes = @workspace.take_unsaved()
  if not changes.is_empty() {
    @replay_time += Clock.monotonic() - started
    journal.add(frames.frame(journal.size, bytes.encode(Record { changes })))
    journal.sync()
  }

  @end = journal.size
  @bookmark = journal.into_bookmark()
  if @should_compact() { @compact(path) }
}

// Whether the records outweigh the snapshot, or have undone much of it. So the work of compacting
// stays in proportion to the work since the last time. Their size isn't enough to go by, as a
// change of a few bytes may go through every open transaction.
fn Store.should_compact(self) -> Bool {
  @end - @snapshot_end > max(@snapshot_end, min_bytes_to_compact)
    or @replay_time > max(@snapshot_time, min_time_to_compact)
    or (@snapshot_items > min_items_to_compact
      and @workspace.state.item_count() < @snapshot_items / 4 * 3)
}

// Tells a journal that was compacted from one that has gone back, as to a backup. Receipts name a
// text by its revision, so a run can't go on where a number that it knows stands for another text.
fn could_follow(before: Engine, after: Engine) -> Bool {
  after.last_revision >= before.last_revision
    and after.history.first_items(before.history.size) == before.history
    and after.entries.all((word, entry) => {
      is_new_or_known(before, entry.author, word, entry.revision, entry.text)
    })
    and after.open.all((name, work) => work.drafts.all((word, draft) => {
      is_new_or_known(before, name.editor(), word, draft.revision, draft.text)
    }))
}

// A text never comes back once it's been replaced, so an older one was there all along.
fn is_new_or_known(
  state: Engine,
  author: Editor,
  word: Headword,
  revision: Revision,
  text: Str,
) -> Bool {
  revision > state.last_revision
    or (state.entries.get(word) is some(entry)
      and entry.revision == revision
      and entry.text == text)
    or (state.draft_by(author, word) is some(draft)
      and draft.revision == revision
      and draft.text == text)
}

// The turn is already saved, and either file has it, so a failure here only costs space and time.
fn Store.compact(edit self, path: Path) {
  started = Clock.monotonic()
  contents = journal_of(@workspace.state)
  elapsed = Clock.monotonic() - started
  {
    io.save(path, contents)

    // Without a new bookmark, the next turn would load a second copy of the state.
    @bookmark = none
    journal = io.open_appender(path)
    if journal.size == contents.size { @bookmark = journal.into_bookmark() }
  } catch e {
    Log.line("pirwa: couldn't compact the journal: {e}")
    return
  }

  @start_from_snapshot(contents.size, elapsed)
}

fn journal_of(state: Engine) -> List<u8> {
  concat([signature, frames.frame(signature.size, bytes.encode(Snapshot { state }))])
}

// The workspace is now just what's in the snapshot.
fn Store.start_from_snapshot(edit self, end: Size, time: Duration) {
  @snapshot_end = end
  @snapshot_items = @workspace.state.item_count()
  @snapshot_time = time
  @replay_time = 0s
  @end = end
}

// A snapshot is saved whole or not at all, so a bad one is always damage.
fn Store.load_snapshot(edit self, file: io.File) {
  damaged = frames.Damaged { offset: 0 }
  contents = file.read_all()
  after_signature = contents.strip_prefix(signature) else fail damaged
  record = frames.first_record(signature.size, after_signature) else fail damaged
  started = Clock.monotonic()
  snapshot = bytes.try_decode<Snapshot>(record) else fail damaged
  @workspace = Workspace.new(snapshot.state)
  @start_from_snapshot(
    signature.size + frames.header_size + record.size,
    Clock.monotonic() - started,
  )
}

fn Store.catch_up(edit self, edit journal: io.Appender) {
  added = journal.file.read_exact(@end, journal.size - @end) else fail journal.file.error(:changed)
  started = Clock.monotonic()
  @end = frames.read_all(@end, added, record => replay(edit @workspace, record))
  @replay_time += Clock.monotonic() - started
  if @end < journal.size {
    Log.line("pirwa: dropping an unfinished write of {journal.size - @end} bytes")
    journal.cut_to(@end)
  }

  // A run that was killed may have left a whole record that it never synced.
  journal.sync()
}

fn replay(edit workspace: Workspace, saved: [u8]) -> Bool {
  record = bytes.try_decode<Record>(saved) else return false
  workspace.replay(record.changes) catch _ { return false }
  true
}
