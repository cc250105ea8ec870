// All that the daemon does to the graders' folders. Any of them may be dragged at any moment, so
// each step checks that it has the folder that it meant. No link is followed.
import error
import io
import unix
import ./ledger { FolderId }
import ./sheets { Sheet }
import ./stages { Place, Stage }
import ./tags

// A port, because the disk that tests use has no birth times.
pub port Births {
  nanos(folder: io.Folder) -> Int fails io.Error
}

type DiskBirths {}

DiskBirths is Births {
  fn nanos(self, folder: io.Folder) -> Int {
    match FileInfo.id_of(folder.handle) {
      :ok(identity) => identity.created else fail folder.error("", :unsupported)
      :unsupported => fail folder.error("", :unsupported)
      :failed(reason) => fail folder.error("", reason)
    }
  }
}

default Births = DiskBirths {}

// Fails unless this is a lab, on a disk where lots can be told apart and moved in one step.
pub fn check_lab(top: io.Folder) {
  stats = Stage.all.filter_map(stage => top.stat(stage.folder))
  if stats.is_empty() {
    fail error.other("this isn't a lab yet, so run `lots init` on it first")
  }

  device = top.stat()?.device
  if not stats.all(stat => stat.kind == :folder and stat.device == device) {
    fail error.other("each stage has to be an ordinary folder, on the same disk as the lab")
  }

  _ = Births.nanos(top) catch io.Error { reason: :unsupported, .. } {
    fail error.other(
      "this disk doesn't record when a folder was made, so copies can't be told apart"
    )
  }
}

pub fn make_stages(top: io.Folder) {
  for stage in Stage.all {
    if top.stat(stage.folder)?.kind != :folder { top.make_folders(stage.folder) }
  }
}

pub fn list_places(top: io.Folder) -> List<Place> {
  var places = List<Place>()
  for stage in Stage.all {
    for name in top.list_names(stage.folder) { places.push(Place { stage, path: name }) }
  }

  places
}

fn open(top: io.Folder, place: Place) -> io.Folder? {
  top.subfolder(place.in_lab()) catch io.Error { reason: :missing | :not_folder | :link, .. } {
    return none
  }
}

fn identify(folder: io.Folder) -> FolderId {
  stat = folder.stat() else fail folder.error("", :missing)
  FolderId { inode: stat.inode, born_nanos: Births.nanos(folder) }
}

pub fn folder_at(top: io.Folder, place: Place) -> FolderId? { identify(try open(top, place)) }

pub fn has_stray(top: io.Folder, place: Place) -> Bool {
  not place.is_nested() and top.stat(place.in_lab()) is some(stat) and stat.kind != :folder
}

// What one look at a lot's folder found.
pub data Sighting {
  place: Place,
  folder: FolderId,
  sheets: List<Sheet> = [],
  open_sheets: Set<Text> = Set(),
  // The sheets that may be open for all that the system can tell, and when each was last written.
  doubtful_sheets: Map<Text, Moment> = Map(),
  tags: List<Text> = [],
}

// Returns none if there's no folder there. The system can't say whether another user's file is
// open, so for those we go by `unclosed`.
pub fn look(top: io.Folder, place: Place, unclosed: Set<Text>) -> Sighting? {
  // A sheet is only taken as closed on the system's word, or if the watch saw no write left open.
  claim if succeeds and result is some(found) {
    every sheet in found.sheets {
      sheet.flaw is not none
        or found.open_sheets.has(sheet.name)
        or any io.Folder.is_open_for_writing(_, name) returned is_open {
          name == sheet.name and (is_open == false or (is_open is none and not unclosed.has(name)))
        }
    }
  }

  folder = try open(top, place)
  var sighting = Sighting { place, folder: identify(folder) }
  for name in folder.list_names() {
    if tags.is_tag(name) { sighting.tags.push(name) }
    if not sheets.is_sheet_name(name) { continue }
    sheet = read_sheet(folder, name) else continue
    if sheet.flaw is none or sheet.flaw is some(:not_text) {
      is_open = folder.is_open_for_writing(name)
      if is_open else unclosed.has(name) {
        sighting.open_sheets.add(name)
      } else if is_open is none and folder.stat(name) is some(stat) {
        sighting.doubtful_sheets[name] = stat.modified.moment()
      }
    }

    sighting.sheets.push(sheet)
  }

  sighting
}

// A failing disk says nothing about a sheet, so it isn't a flaw, and can't cost a lot its approval.
fn read_sheet(folder: io.Folder, name: Str) -> Sheet? {
  claim if succeeds and result is some(sheet) { sheet.name == name }

  // A sheet that's there is never overlooked, since it could be the one with the bad score.
  claim if succeeds and result is none { io.Folder.read failed io.Error { reason: :missing, .. } }

  contents = folder.read(name, sheets.max_bytes) catch e {
    return match e.reason {
      :missing => none
      :denied => Sheet.flawed(name, :denied)
      :too_large => Sheet.flawed(name, :too_large)
      :is_folder | :link | :not_file => Sheet.flawed(name, :not_a_file)
      :changed => Sheet.flawed(name, :being_saved)
      else => fail e
    }
  }

  Sheet.parse(name, contents)
}

// Looks for folders at any depth, since a lot is easily dropped into another.
pub fn search(top: io.Folder, wanted: [FolderId]) -> Map<FolderId, Place> {
  inodes = Set.of(wanted.map(folder => folder.inode))
  var found = Map<FolderId, Place>()
  for stage in Stage.all {
    entries = top.walk(
      stage.folder,
      _ => true,
      (_, e) => {
        if e.reason != :denied { fail e }
      },
    )
    for entry in entries {
      if entry.stat.kind != :folder or not inodes.has(entry.stat.inode) { continue }
      place = Place { stage, path: entry.name }
      if folder_at(top, place) is some(folder) { found[folder] = place }
    }
  }

  found
}

pub type MoveResult =
  | moved(Place)
  // A grader got there first, or has moved it on already.
  | overtaken
  // Another folder took its name at the last instant. That was moved instead, and then moved back.
  | mistaken(by_way_of: Place)

// Moves a lot into a stage, under another name if its own is taken there.
pub fn move(top: io.Folder, folder: FolderId, from: Place, stage: Stage) -> MoveResult {
  claim if succeeds and result is :moved(to) { to.stage == stage }

  if folder_at(top, from) != folder { return :overtaken }
  to = rename_to_free_name(top, from, stage) else return :overtaken
  arrived = folder_at(top, to) else return :overtaken
  if arrived == folder { return :moved(to) }

  top.rename_new(to.in_lab(), from.in_lab())
  :mistaken(to)
}

fn rename_to_free_name(top: io.Folder, from: Place, stage: Stage) -> Place? {
  var attempt = 0
  loop {
    attempt += 1
    to = Place { stage, path: numbered(from.name(), attempt) }
    top.rename_new(from.in_lab(), to.in_lab()) catch e {
      match e.reason {
        :exists => continue
        :missing => return none
        else => fail e
      }
    }

    return to
  }
}

// A name can have 255 bytes, so a long one is cut to leave room for the number.
fn numbered(name: Str, attempt: Int) -> Text {
  if attempt == 1 { name } else { "{name.first_bytes(230)} ({attempt})" }
}

// Returns none unless the folder there is this lot's. A drag can't change what the result refers
// to.
fn open_lot(top: io.Folder, lot: FolderId, place: Place) -> io.Folder? {
  folder = try open(top, place)
  if identify(folder) == lot { folder } else { none }
}

pub fn leave_tag(top: io.Folder, lot: FolderId, place: Place, tag: Str) {
  folder = open_lot(top, lot, place) else return
  if not folder.exists(tag) { folder.create_new(tag, replacing: none).close() }
}

// Returns false if the lot isn't there. After a crash, the same note may be there already.
pub fn leave_note(top: io.Folder, lot: FolderId, place: Place, text: Str) -> Bool {
  folder = open_lot(top, lot, place) else return false
  var attempt = 0
  loop {
    attempt += 1
    name = "{numbered("RETURNED", attempt)}.txt"
    if folder.stat(name) is some(taken) {
      is_ours = taken.kind == :file and taken.size == text.size and folder.read(name) == text.bytes
      if not is_ours { continue }
      folder.sync()  // The earlier attempt may have failed before its name was durable.
      return true
    }

    folder.save_new(name, text) catch io.Error { reason: :exists, .. } { continue }
    return true
  }
}
