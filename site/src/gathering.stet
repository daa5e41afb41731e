// The group that's being gathered. It's saved apart from the study, and can't change that.
import storage
import ./group_lock
import ./play
import ./rules/group { Admission, Group }
import ./rules/player { Flaw, Name, Player }
import ./rules/pooled { Pooled }

live saved = storage.slot("group", Group(), area: :unsent, on.outside_change: hide_results())

// What came of one file, or of one's own rounds.
pub data Report { source: Text, outcome: Outcome }
pub type Outcome = flawed(Flaw) | offered(Name, Admission)

pub var is_open = false
pub var reports = List<Report>()
pub var results: Pooled? = none

// The results on show are never those of some earlier group.
tested claim if @results is some(shown) {
  shown.members.map(member => member.player) == @players.sorted_by(player => player.id())
}

pub live players = @saved.value.players
pub live is_unsaved = @saved.has_failed
pub live is_adding = read_files.running or add_own.running

pub fn open() { @is_open = true }

pub fn close() {
  @is_open = false
  clear_finished_reports()
  hide_results()
}

pub fn clear_amber() {
  @saved.read_again()
  @results = pooled.measure(@saved.value)
}

fn hide_results() { @results = none }

// Whatever is done while files are going in, they all end up in one report.
fn clear_finished_reports() {
  if not @is_adding { @reports = [] }
}

pub fn add_files(files: List<File>) {
  clear_finished_reports()
  read_files(files)
}

action read_files(files: List<File>) {
  queue if running

  for file in files {
    text = await Files.read_text(file)
    outcome = await offer(player.read_file(text else "")) catch flaw { Outcome.flawed(flaw) }
    @reports.push(Report { source: Files.name(file), outcome })
  }
}

pub fn add_own_rounds(name: Name) {
  clear_finished_reports()
  add_own(name)
}

action add_own(name: Name) {
  overlap if running

  outcome = await offer(Player(name, play.game.study.finished)) catch flaw { Outcome.flawed(flaw) }
  @reports.push(Report { source: "Your study", outcome })
}

fn offer(player: Player) -> Outcome {
  claim never uses play.save
  claim never uses play.start_over

  admission = await group_lock.while_held(() => {
    @saved.read_again()
    @saved.change(newest => newest.add(player))
  })

  if admission is :added | :replaced(_) { hide_results() }
  :offered(player.name, admission)
}

pub action remove(player: Player) {
  overlap if running

  claim never uses play.save
  claim never uses play.start_over

  clear_finished_reports()
  await group_lock.while_held(() => @saved.change(newest => newest.remove(player)))
  hide_results()
}

pub action empty() {
  overlap if running

  claim never uses play.save
  claim never uses play.start_over

  read_files.stop()
  add_own.stop()
  @reports = []
  await group_lock.while_held(() => @saved.set(Group()))
  hide_results()
}
