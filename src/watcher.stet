// Watches the campaign folder, converts each file once it's complete, and tells the crew what
// became of it.
import file_watch
import io
import system
import tasks
import unix
import ./campaign { Campaign }
import ./inputs { Mistake }
import ./results
import ./results_folder

// Results can only be written once, so a file mustn't be read while it's still arriving. It has to
// stay the same for this long, even if it has been closed, since some programs reopen it to append.
const settling_time = 2s

// How long to leave a file that couldn't be read, or whose results couldn't be saved.
const retry_delay = 1m

// The watch isn't told of every way that the folder can go, such as `rmdir` while it's locked, or a
// move of the folder above it. So the watcher also looks for itself, at least this often.
const folder_check_interval = 5s

// Nor is it told of a write through a link's other name, or by another machine, so the watcher
// looks at every file this often. Nothing shows that such a writer is done, and a network folder
// may be slow to show that it's going on, so a change that's found this way also takes this long to
// settle.
const search_interval = 1m

// When to look at a file next, how it looked last time, and how long it has to stay the same.
type Waiting { due: MonotonicTime, seen: io.Stat? = none, quiet_time: Duration = settling_time }

type Watcher {
  campaign: read Campaign,
  waiting: Map<Text, Waiting> = Map(),
  // How each file looked when it was dealt with, so that a search can pass over it.
  handled: Map<Text, io.Stat> = Map(),
  // The files that the watch has seen written, and hasn't seen closed since.
  unclosed: Set<Text> = Set(),
}

// Runs until the folder can't be watched any longer, or the grid is lost.
pub fn run(campaign: Campaign) {
  // The watch begins before the first listing, so that no file can arrive unseen between the two.
  var watch = file_watch.watch_tree_filtered(campaign.folder, [], is_subfolder)
  var watcher = Watcher { campaign }
  watcher.notice_all()
  Log.line("watching {campaign.folder.display()}")

  var next_search = Clock.monotonic() + search_interval
  while not tasks.is_canceled() {
    campaign.fail_if_gone()
    if Clock.monotonic() >= next_search {
      watcher.search() catch e { Log.line("will look again in {search_interval}: {e}") }
      next_search = Clock.monotonic() + search_interval
    }

    watcher.visit_due_files()

    idle_time = min(watcher.idle_time(), folder_check_interval)
    changes = tasks.limit_waits(idle_time, () => watch.next_skipping(is_subfolder))
    for change in changes else [] { watcher.handle_change(change) }
  }
}

fn is_subfolder(_path: [u8], is_folder: Bool) -> Bool { is_folder }

fn Watcher.notice(edit self, name: Str) {
  _ = @handled.swap_remove(name)
  @waiting[name] = Waiting { due: Clock.monotonic() }
}

fn Watcher.notice_all(edit self) {
  for name in io.list_names(@campaign.folder) { @notice(name) }
}

// Has each file visited, in case it has changed without the watch being told.
fn Watcher.search(edit self) {
  names = Set.of(io.list_names(@campaign.folder))
  @handled.retain((name, _) => names.has(name))
  for name in names {
    if not @waiting.has(name) {
      @waiting[name] = Waiting { due: Clock.monotonic(), quiet_time: search_interval }
    }
  }
}

fn Watcher.handle_change(edit self, change: unix.Change) {
  name = system.decode_file_name(change.name)
  match change.kind {
    :written => @unclosed.add(name)
    :closed_after_write | :moved_here | :removed | :moved_away => _ = @unclosed.swap_remove(name)
    :events_lost => @unclosed.clear()  // A close may be among them.
    :created | :metadata_changed | :unreadable | :watch_ended => {}
  }

  match change.kind {
    :created | :written | :closed_after_write | :metadata_changed | :moved_here => @notice(name)
    :removed | :moved_away | :unreadable => {}
    :events_lost => @notice_all()
    :watch_ended => fail io.error(@campaign.folder, :missing)
  }
}

// Returns the time until the next file is due. It's never zero, or the watch wouldn't be read.
fn Watcher.idle_time(self) -> Duration {
  next = @waiting.map((_, waiting) => waiting.due).min() else return forever
  max(next - Clock.monotonic(), 1ms)
}

fn Watcher.visit_due_files(edit self) {
  now = Clock.monotonic()
  due = @waiting.entry_list().filter(entry => entry.value.due <= now)
  @waiting.retain((_, waiting) => waiting.due > now)
  for MapEntry { key: name, value: waiting } in due {
    @visit(name, waiting) catch io.Error(e) {
      Log.line("{name}: will try again in {retry_delay}: {e}")
      @waiting[name] = Waiting { ..waiting, due: Clock.monotonic() + retry_delay, seen: none }
    }
  }
}

fn Watcher.visit(edit self, name: Str, waiting: Waiting) {
  stat = @campaign.stat_observation_file(name) else return
  if @handled.get(name) == stat { return }

  match @convert_if_complete(name, stat, waiting) {
    :handled => @handled[name] = stat
    :wait(next) => @waiting[name] = next
  }
}

// A file that's handled needs no more visits until it changes, even if it got no results.
type Visit = handled | wait(Waiting)

fn Watcher.convert_if_complete(self, name: Str, stat: io.Stat, waiting: Waiting) -> Visit {
  is_open = @campaign.is_open(name)
  if stat != waiting.seen or is_open == true {
    return :wait(Waiting { ..waiting, due: Clock.monotonic() + waiting.quiet_time, seen: stat })
  }

  // Where the system can't say, the watch decides, and it'll report the close. But it also takes
  // one way of setting a file's time for a write, which no close follows, so the crew is told.
  if is_open is none and @unclosed.has(name) {
    Log.line("{name}: waiting for it to be closed. If it's complete, rename it")
    return :handled
  }

  outcome = results_folder.convert_and_save(@campaign, name, stat) catch Mistake(mistake) {
    Log.line("{name}: not converted: {mistake}")
    return :handled
  }

  match outcome {
    :written(rows) => Log.line("{name}: converted: {results.summary(rows)}")
    :already_written => {}
    :outdated =>
      Log.line("{name}: its earlier results no longer match. To convert it again, rename it")
    :unsettled => return :wait(Waiting { ..waiting, seen: none })
  }

  :handled
}
