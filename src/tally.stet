// What has come of a run's updates, replacements and named reads, for the report to tell.
import ./audit { Audit }
import ./cluster { Record }
import ./log { EntryId }
import ./pieces { Tile }
import ./servers { Server }

pub type Fate =
  | acknowledged
  | committed  // by a later leader, so the client was never told
  | discarded
  | unfinished  // It may have been overwritten, or may still be committed.

// `version` counts the updates that were sent for this tile, from 1.
pub data Submission { tile_name: Text, version: Int, tile: Tile, is_acknowledged: Bool = false }
pub fn Submission.label(self) -> Text { "{@tile_name}#{@version}" }

// What came of a read. It keeps no more of the tile than is shown, since a run may have many reads.
pub type ReadSummary = found(tile_size: Size, preview: Text) | no_such_tile | no_answer

pub data NamedReadSummary { tile_name: Text, server: Server, summary: ReadSummary }

pub type Tally {
  pub readonly submissions: Map<EntryId, Submission> = Map(),
  pub readonly versions: Map<Text, List<EntryId>> = Map(),  // each tile's submissions, in order
  pub readonly updates_without_leader: Size = 0,
  pub readonly repairs: Size = 0,
  pub readonly refused_replacements: Size = 0,
  pub readonly named_reads: List<NamedReadSummary> = [],
}

pub fn Tally.new() -> Tally { Tally {} }

pub fn Tally.note_submission(edit self, id: EntryId, tile_name: Str, take tile: Tile) {
  edit versions = @versions.get_or_insert(tile_name, [])
  versions.push(id)
  @submissions[id] = Submission { tile_name, version: versions.size, tile }
}

pub fn Tally.note_update_without_leader(edit self) { @updates_without_leader += 1 }

pub fn Tally.note_refused_replacements(edit self, count: Size) { @refused_replacements += count }

pub fn Tally.note_named_read(edit self, take named_read: NamedReadSummary) {
  @named_reads.push(named_read)
}

pub fn Tally.note_record(edit self, record: Record) {
  match record.event {
    :committed(id) => if id.term == record.term and edit @submissions.get(id) is some(submission) {
      submission.is_acknowledged = true
    }
    :repaired => @repairs += 1
    :elected | :switched_to(_) | :rebuilt(_, _) | :discarded(_) => {}
    :answered_plain_read(_, _) | :answered_named_read(_, _, _) => {}
  }
}

pub fn Tally.fate(self, id: EntryId, audit: Audit) -> Fate {
  if @submissions[id].is_acknowledged { return :acknowledged }
  if audit.is_committed(id) { return :committed }
  if audit.was_discarded(id) { :discarded } else { :unfinished }
}

// Returns the update that a read of this tile should find.
pub fn Tally.last_committed(self, tile_name: Str, audit: Audit) -> read Submission? {
  id = try (try @versions.get(tile_name)).last_where(id => audit.is_committed(id))
  @submissions[id]
}
