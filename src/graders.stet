// Simulated graders. They mostly do their jobs, and cup a lot again if they disagree. But they also
// take shortcuts, rename and copy lots, save slowly and change their minds, all without waiting for
// each other or the daemon.
import io
import random
import tasks
import ./stages { Stage }
import ./tags

const first_names: [Str; 6] = ["Ann", "Bo", "Chidi", "Dee", "Emre", "Fen"]
const origins: [Str; 6] = ["Huila", "Nyeri", "Sidama", "Cusco", "Gayo", "Antigua"]
const steps_per_lot = 16
const max_rounds = 3

// A file, by the inode of its folder and its name, which no drag changes.
pub type FileKey = (Int, Text)

// What a grader did, for checking the lab afterward.
pub data Shift {
  written: List<FileKey> = [],
  // The files that came with a copy, and what they said.
  copied: List<(FileKey, Text)> = [],
}

type Grader { name: Text, rng: random.Rng, shift: Shift = Shift {}, serial: Int = 0 }

pub fn work_shift(top: io.Folder, number: Size, lot_count: Size, seed: Int) -> Shift {
  name = first_names[number % first_names.size]
  var grader = Grader {
    name: if number < first_names.size { name } else { "{name}{number}" },
    rng: random.stream(u64(seed), number),
  }

  for step in 0..(lot_count + 2) * steps_per_lot {
    if tasks.sleep(1ms * grader.rng.between(10, 50)) is not :woke { break }
    is_delivery = step % steps_per_lot == 0 and step < lot_count * steps_per_lot

    // Another grader, or the daemon, may get to a folder or a name first.
    grader.act(top, is_delivery) catch io.Error { reason: :missing | :exists, .. } {}
  }

  grader.shift
}

fn Grader.act(edit self, top: io.Folder, is_delivery: Bool) {
  if is_delivery {
    return top.make_folders("Received/{@new_name()}", durable: false)
  }

  roll = @rng.below(100)
  stages: List<Stage> = if roll < 84 { [:received, :roasted, :cupped] } else { copy Stage.all }
  stage = @rng.choice(stages) else panic("there are stages")
  name = @rng.choice(top.list_names(stage.folder)) else return
  path = "{stage.folder}/{name}"
  match roll {
    0..=83 => @add_next_sheet(top.subfolder(path))
    84..=91 =>
      top.rename_new(path, "{Stage.all[@rng.below(Stage.all.size)].folder}/{name}", durable: false)
    92..=94 => top.rename_new(path, "{stage.folder}/{@new_name()}", durable: false)
    95..=97 => @correct_score(top.subfolder(path))
    else => @copy_lot(top, path)
  }
}

fn Grader.new_serial(edit self) -> Text {
  @serial += 1
  "{@name}-{@serial}"
}

fn Grader.new_name(edit self) -> Text { "{origins[@rng.below(origins.size)]} {@new_serial()}" }

fn inode_of(folder: io.Folder) -> Int { (folder.stat() else fail folder.error("", :missing)).inode }

fn Grader.add_next_sheet(edit self, lot: io.Folder) {
  names = lot.list_names()
  (name, fields): (Text, Text) = if not names.has("roast.sheet") {
    ("roast.sheet", "level: light")
  } else if not names.has("moisture.sheet") {
    ("moisture.sheet", "percent: {(F64(@rng.between(99, 122)) / 10.0).to_fixed(1)}")
  } else if @round_to_cup(lot, names) is some(round) {
    line: Text = if round == 1 { "" } else { "round: {round}\n" }
    ("{cupping_prefix(round)}{@name}.sheet", line + @cupping_fields(lot))
  } else {
    return
  }

  file = lot.create_new(name, replacing: none)
  @shift.written.push((inode_of(lot), name))
  @save_in_parts(file, fields)
}

fn cupping_prefix(round: Int) -> Text {
  if round == 1 { "cupping-" } else { "cupping{round}-" }
}

// Returns the round that's short of a sheet. Now and then a grader begins one that the rules don't
// allow.
fn Grader.round_to_cup(edit self, lot: io.Folder, names: [Text]) -> Int? {
  var round = 1
  loop {
    cupped = names.filter(name => name.starts_with(cupping_prefix(round)))
    if cupped.size < 2 { return round }
    texts = cupped.map(name => lot.read_text(name))
    scores = texts.filter_map(text => text.cut_text("score: ").1?.trim().to_float())
    is_disputed = scores.any(a => scores.any(b => a - b > 1.5))
    if not (is_disputed and round < max_rounds) and not @rng.chance(0.05) { return none }
    round += 1
  }
}

// Each lot has a true quality, which graders come close to.
fn Grader.cupping_fields(edit self, lot: io.Folder) -> Text {
  quality = [72.0, 79.5, 82.0, 83.5, 85.0, 86.5, 88.0][inode_of(lot).floor_mod(7)]
  "grader: {@name}\nscore: {(quality + F64(@rng.between(-5, 5)) / 4.0).to_fixed(2)}"
}

// Now and then a save stalls in the middle of its number.
fn Grader.save_in_parts(edit self, file: io.File, fields: Str) {
  text = "sample: {@new_serial()}\n{fields}\n"
  file.add(text[..text.size - 4])
  if @rng.chance(0.1) { _ = tasks.sleep(300ms) }
  file.add(text[text.size - 4..])
}

fn Grader.correct_score(edit self, lot: io.Folder) {
  file = lot.open_to_write("cupping-{@name}.sheet", create: false)
  file.resize(0)
  @save_in_parts(file, @cupping_fields(lot))
}

fn Grader.copy_lot(edit self, top: io.Folder, path: Str) {
  original = top.subfolder(path)
  names = original.list_names().filter(name => not name.ends_with("~"))
  if not names.any(name => tags.is_tag(name)) { return }

  new_path = "Approved/Copy {@new_serial()}"
  top.make_folders(new_path, durable: false)
  duplicate = top.subfolder(new_path)
  for name in names {
    text = original.read_text(name)
    duplicate.create_new(name, replacing: none).add(text)
    @shift.written.push((inode_of(duplicate), name))
    @shift.copied.push(((inode_of(duplicate), name), text))
  }
}
