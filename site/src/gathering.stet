// The group that's being gathered. It's saved apart from the study, and can't change that.
import storage
import ./group_lock
import ./play
import ./rules/group { Admission, Group }
import ./rules/player { Flaw, Name, Player }
import ./rules/pooled { Pooled }

live saved = storage.slot("group", Group(), area: :unsent, on.outside_change: hide_results())

// What came of one file, or of one's own rounds.
pub data ReportLine { source: Text, outcome: Outcome }
pub type Outcome = flawed(Flaw) | offered(Name, Admission)

pub var is_open = false
pub var report = List<ReportLine>()
pub var results: Pooled? = none

// The results on show are never those of some earlier group.
tested claim if @results is some(shown) {
  shown.members.map(member => member.player) == @players.sorted_by(player => player.id())
}

pub live players = @saved.value.players
pub live is_unsaved = @saved.has_failed
pub live is_adding = offer_files.running or offer_own_rounds.running

pub fn open() { @is_open = true }

pub fn close() {
  @is_open = false
  clear_finished_report()
  hide_results()
}

pub fn clear_amber() {
  // A change catches up with other tabs' saves by itself, but a look has to ask.
  @saved.read_again()
  @results = pooled.measure(@saved.value)
}

fn hide_results() { @results = none }

// Whatever is done while files are going in, they all end up in one report. An action that adds
// would count itself as going in, so each has a plain function that calls this before starting it.
fn clear_finished_report() {
  if not @is_adding { @report = [] }
}

pub fn add_files(files: List<File>) {
  clear_finished_report()
  offer_files(files)
}

pub fn add_own_rounds(name: Name) {
  clear_finished_report()
  offer_own_rounds(name)
}

action offer_files(files: List<File>) {
  queue if running

  for file in files {
    text = await Files.read_text(file)
    await offer_and_report(Files.name(file), () => player.read_file(text else ""))
  }
}

action offer_own_rounds(name: Name) {
  overlap if running

  await offer_and_report("Your study", () => Player(name, play.game.study.finished))
}

fn offer_and_report(source: Str, read_player: fn() -> Player fails Flaw) {
  outcome = await offer(read_player()) catch flaw { Outcome.flawed(flaw) }
  @report.push(ReportLine { source, outcome })
}

fn offer(player: Player) -> Outcome {
  claim never uses play.save
  claim never uses play.start_over

  admission = await group_lock.while_held(() => @saved.change(newest => newest.add(player)))
  if admission is :added | :replaced(_) { hide_results() }
  :offered(player.name, admission)
}

pub action remove(player: Player) {
  overlap if running

  claim never uses play.save
  claim never uses play.start_over

  clear_finished_report()
  await group_lock.while_held(() => @saved.change(newest => newest.remove(player)))
  hide_results()
}

pub action empty() {
  overlap if running

  claim never uses play.save
  claim never uses play.start_over

  offer_files.stop()
  offer_own_rounds.stop()
  @report = []
  await group_lock.while_held(() => @saved.set(Group()))
  hide_results()
}
