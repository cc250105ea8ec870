import file_details
import system { FakeDisk }
import ./fake_births { FakeBirths }

with Fs, Disk, FileInfo, FileControl = FakeDisk.new(), Births = FakeBirths {}

const kenya = Place { stage: :approved, path: "kenya" }

fn lab_with(paths: [Str]) -> io.Folder {
  for path in paths { Fs.files["lab/{path}"] = path.bytes }
  top = io.Folder.open_or_create("lab")
  make_stages(top)
  top
}

fn id_of(top: io.Folder, place: Place) -> FolderId { folder_at(top, place) else panic("no folder") }

test "a look reads the sheets, and says which it can't" {
  top = lab_with(["Approved/kenya/a.sheet", "Approved/kenya/b.sheet/x", "Approved/kenya/notes.txt"])
  file_details.make_symlink_below(top, "Approved/kenya/c.sheet", "a.sheet")
  Fs.files["lab/Approved/kenya/d.sheet"] = List.filled(sheets.max_bytes + 1, u8(32))
  sighting = look(top, kenya, Set()) else panic("it's there")
  expect sighting.sheets.map(sheet => sheet.flaw?.name else "fine")
    == ["fine", "not_a_file", "not_a_file", "too_large"]
}

test "a sheet that may not be read isn't overlooked" {
  top = lab_with(["Approved/kenya/a.sheet"])
  file_details.set_metadata(top, "Approved/kenya/a.sheet", mode: 0)
  expect look(top, kenya, Set())?.sheets == [Sheet.flawed("a.sheet", :denied)]
}

test "a file or a link isn't a lot" {
  top = lab_with(["Approved/file", "Approved/kenya/x"])
  file_details.make_symlink_below(top, "Approved/link", "kenya")
  expect look(top, Place { stage: :approved, path: each("file", "link", "nothing") }, Set()) is none
}

test "a move replaces nothing, not even an empty folder" {
  top = lab_with(["Approved/kenya/mine", "Cupped/kenya/theirs", "Cupped/kenya (2)"])
  top.make_folders("Cupped/kenya (3)")
  expect move(top, id_of(top, kenya), kenya, :cupped)
    == :moved(Place { stage: :cupped, path: "kenya (4)" })
  expect top.exists("Cupped/kenya/theirs") and top.exists("Cupped/kenya (4)/mine")
}

test "the longest name still has room for a number" {
  name = "é".repeat(127)
  top = lab_with(["Approved/{name}/x", "Cupped/{name}/x"])
  place = Place { stage: :approved, path: name }
  expect move(top, id_of(top, place), place, :cupped) is :moved(to) and to.path.ends_with("é (2)")
}

test "a folder that has taken a lot's name is left alone, and the lot is found" {
  top = lab_with(["Approved/kenya/x", "Cupped/peru/x"])
  lot = id_of(top, kenya)
  top.rename("Approved/kenya", "Cupped/peru/inside")
  top.make_folders("Approved/kenya")
  expect move(top, lot, kenya, :cupped) == :overtaken and not leave_note(top, lot, kenya, "why")
  expect search(top, [lot]).get(lot) == Place { stage: :cupped, path: "peru/inside" }
}

test "a note replaces nothing, and isn't repeated" {
  top = lab_with(["Approved/kenya/RETURNED.txt"])
  for _ in 0..2 { expect leave_note(top, id_of(top, kenya), kenya, "why") }
  expect top.list_names("Approved/kenya") == ["RETURNED (2).txt", "RETURNED.txt"]
  expect top.read_text("Approved/kenya/RETURNED (2).txt") == "why"
}
