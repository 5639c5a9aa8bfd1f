// Writes a report for a person to read.
import printf
import unicode
import ./defects { Defect, Kind }
import ./mending { Summary }
import ./mesh { Point }
import ./report { PieceEntry, PlaceEntry, Report }

// How much a brief report lists. It says how much it leaves out.
const brief_places = 20
const brief_defects = 3
const brief_pieces = 10

// A few of a defect's points or faces are enough to select it in an editor.
const sample_size = 4

const weld_advice =
  "  Doubled points can leave a seam open. Try --weld, which treats them as one.\n"

data Style { lists_all: Bool, decimals: Int }

pub fn write(report: Report, lists_all: Bool) -> Text {
  claim result.starts_with(if report.is_sound { "SOUND" } else { "NOT SOUND" })

  style = Style { lists_all, decimals: decimals_for(scale_of(report)) }
  var text = verdict_and_counts(report)
  if not report.places.is_empty() { text.add("\n{style.places(report)}") }
  text + "\n{style.pieces(report.pieces)}"
}

pub fn write_mending_summary(done: Summary) -> Text {
  counts = [
    "{counted(done.spare_faces, "spare face", "spare faces")} dropped",
    "{counted(done.specks, "speck", "specks")} dropped",
    "{counted(done.turned_faces, "face", "faces")} turned",
    "{counted(done.filled_holes, "hole", "holes")} filled (area {measure(done.filled_area)})",
  ].join(", ")
  "Mended up to area {measure(done.up_to)}\n  {counts}\n"
}

fn verdict_and_counts(report: Report) -> Text {
  counts = [
    counted(report.point_count, "point", "points"),
    counted(report.face_count, "face", "faces"),
    counted(report.open_edge_count, "open edge", "open edges"),
  ].join(", ")
  if report.is_sound { return "SOUND: no defects\n  {counts}\n" }

  kinds = report.places.flat_map(kinds_at)
  places = counted(report.places.size, "place", "places")
  verdict = "NOT SOUND: {counted(kinds.size, "defect", "defects")} in {places}"
  advice = if kinds.has(:doubled_point) { weld_advice } else { "" }
  "{verdict}\n  {tally(kinds)}\n  {counts}\n{advice}"
}

fn Style.places(self, report: Report) -> Text {
  var text = "Places, largest first (radius {measure(report.radius)})\n"
  shown = @shown(report.places.size, brief_places)
  for index, place in report.places[..shown] {
    text.add("\n{index + 1}. At {@position(place.at)}, area {measure(place.area)}: ")
    text.add("{tally(kinds_at(place))}\n{@defects(place.defects)}")
  }

  if shown < report.places.size {
    text.add("\n{left_out(report.places.size - shown, "place")}")
  }

  text
}

fn Style.defects(self, defects: [Defect]) -> Text {
  shown = @shown(defects.size, brief_defects)
  var rows = List<List<Text>>()
  for defect in defects[..shown] {
    area = "area {measure(defect.area)}"
    rows.push([defect.kind.singular, area, "at {@position(defect.at)}", sample(defect)])
  }

  var text = unicode.format_table(rows, [])
  if shown < defects.size { text.add(left_out(defects.size - shown, "defect")) }
  indented(text)
}

fn Style.pieces(self, pieces: [PieceEntry]) -> Text {
  shown = @shown(pieces.size, brief_pieces)
  var rows: List<List<Text>> = [["Piece", "Faces", "Area", "Center", "Volume"]]
  for piece in pieces[..shown] {
    faces = piece.face_count.with_commas()
    rows.push([piece.role.name, faces, measure(piece.area), @position(piece.center), volume(piece)])
  }

  var text = unicode.format_table(rows, [:left, :right, :right])
  if shown < pieces.size { text.add(left_out(pieces.size - shown, "piece")) }
  text
}

fn Style.shown(self, total: Size, brief: Size) -> Size {
  if @lists_all { total } else { min(total, brief) }
}

fn Style.position(self, point: Point) -> Text {
  "({fixed(point.x, @decimals)}, {fixed(point.y, @decimals)}, {fixed(point.z, @decimals)})"
}

fn volume(piece: PieceEntry) -> Text {
  claim if piece.volume is none { result.starts_with("none") }

  match piece.volume {
    some(volume) if piece.has_crossings => "{measure(volume)} (unreliable: faces cross)"
    some(volume) if piece.has_spikes => "{measure(volume)} (unreliable: spike)"
    some(volume) => measure(volume)
    none if piece.is_closed => "none (not consistently oriented)"
    none => "none (not closed)"
  }
}

fn sample(defect: Defect) -> Text {
  (noun, numbers) = if defect.faces.is_empty() {
    ("point", defect.points[..])
  } else {
    ("face", defect.faces[..])
  }

  listed = numbers.first_items(sample_size).map(number => "{number}").join(", ")
  if numbers.size == 1 { return "{noun} {listed}" }
  if numbers.size <= sample_size { return "{noun}s {listed}" }
  "{noun}s {listed} and {(numbers.size - sample_size).with_commas()} more"
}

fn kinds_at(place: PlaceEntry) -> List<Kind> { place.defects.map(defect => defect.kind) }

fn tally(kinds: [Kind]) -> Text {
  present = Kind.all.filter(kind => kinds.has(kind))
  present
    .map(kind => counted(kinds.count(each => each == kind), kind.singular, kind.plural))
    .join(", ")
}

fn counted(count: Int, singular: Str, plural: Str) -> Text {
  "{count.with_commas()} {if count == 1 { singular } else { plural }}"
}

fn left_out(count: Int, noun: Str) -> Text {
  "... and {counted(count, "more {noun}", "more {noun}s")} (see --all)\n"
}

fn indented(text: Str) -> Text { text.lines().map(line => "     {line}\n").join("") }

fn measure(value: F64) -> Text { printf.format_double(value, 'g', 6) }

// The bone's size, or a smaller length if the user asked for small places.
fn scale_of(report: Report) -> F64 {
  if report.radius == 0.0 { report.bone_size } else { min(report.bone_size, 100.0 * report.radius) }
}

// Coordinates are as fine as the scale calls for, whatever the units and wherever the bone lies.
fn decimals_for(scale: F64) -> Int { (5.0 - scale.log10().floor()).to_int_clamped(0, 100) }

fn fixed(value: F64, decimals: Int) -> Text {
  text = value.to_fixed(decimals).without_trailing_zeros()
  if text == "-0" { "0" } else { text }
}
