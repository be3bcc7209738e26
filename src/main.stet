// skyline GRID PEAKS --from PLACE
//
// Reads the files and the options, saves any sheet, and prints. The other modules use no ports.
import cli
import cores
import io
import system
import ./earth { Eye }
import ./grid { Grid }
import ./grid_file
import ./panorama { Frame, Span, Width }
import ./peaks { Peak }
import ./projection
import ./report
import ./sheet
import ./sheet_plan
import ./source
import ./survey
import ./viewpoint { Viewpoint }

type Metres = F64 where 0.0 <= it <= earth.max_height, "must be from 0 to 12,000"

type Kilometres = F64
  where 0.0 < it <= projection.max_distance / 1000.0, "must be above 0, and at most 1,000"

type Refraction = F64 where -1.0 <= it <= 1.0, "must be from -1 to 1"
type Bearing = F64 where 0.0 <= it <= 360.0, "must be from 0 to 360"
type Declination = F64 where -180.0 <= it <= 180.0, "must be from -180 to 180"

// Draws the view from a summit, and names the peaks that can be seen.
data Options {
  grid: cli.File,  // heights in metres, as an Esri ASCII grid in degrees
  peaks: cli.File,  // a CSV file with name, latitude, longitude and height
  from: Text,  // a listed peak's name, or LATITUDE,LONGITUDE
  eye: Metres = 2.0,  // the eye's height above the ground
  range: Kilometres = 200.0,  // how far to look
  refraction: Refraction = 0.13,  // how much light bends, as a share of the earth's curve
  margin: Metres = 5.0,  // how wrong the grid's heights may be
  sea: Bool,  // take missing and negative heights to be the sea
  facing: Bearing = 180.0,  // the bearing in the middle of the picture
  span: Span = 360.0,  // how much of the horizon to draw
  width: Width?,  // the picture's width, which is the terminal's by default
  colour: Bool,  // colour the ridges by distance, even if the output isn't a terminal
  sheet: cli.File?,  // write the picture to this HTML file instead, to print on A4
  declination: Declination?,  // add magnetic bearings to the sheet, with east positive
} where declination is none or sheet is not none, "--declination needs --sheet"

Options is cli.Cli {
  grid as "GRID",
  peaks as "PEAKS",
  from as "--from PLACE",
  eye as "--eye METRES",
  range as "--range KM",
  refraction as "--refraction K",
  margin as "--margin METRES",
  sheet as "--sheet FILE",
  declination as "--declination N"
}

// Something that's wrong with what the user gave.
data BadInput { message: Text }

fn load_grid(options: Options) -> Grid {
  var ground = grid_file.read_ascii(source.open(options.grid.path())) catch grid_file.Problem(e) {
    fail BadInput { message: "{options.grid.text()}: {e}" }
  }

  ground.heights.has_sea = options.sea
  ground
}

fn load_peaks(file: cli.File) -> List<Peak> {
  text = io.read_text(file.path())
  peaks.read_list(text) catch e { fail BadInput { message: "{file.text()}: {e}" } }
}

fn heading(stand: Viewpoint, options: Options) -> Text {
  height = report.height_text(stand.ground_height)
  "From {stand.title}, {height}, looking out to {options.range} km"
}

fn usual_width() -> Width {
  if Terminal.size(:output) is :ok(columns, _) and columns > 0 {
    columns.clamp(40, 500)
  } else {
    100
  }
}

fn is_colour_usual() -> Bool {
  Terminal.is_terminal(:output) and (Env.get("NO_COLOR")?.size else 0) == 0
}

// Each worker has its own copy of the findings, so more would mostly add memory and joining.
const most_workers = 16

// `text` is for the terminal, and `sheet` for the file that --sheet names.
data Output { text: Text, sheet: Text? = none }

fn describe_view(options: Options, list: [Peak]) -> Output {
  // Nothing is drawn until the file has been checked again, after the last of it was read.
  claim before panorama.draw(_, _) {
    after survey.look_around returned _ { source.Source.fail_if_changed returned _ }
  }

  claim before sheet.draw(_, _, _, _, _) {
    after survey.ridges_along returned _ { source.Source.fail_if_changed returned _ }
  }

  // A sheet's pages are planned from the same sightings as the list, and over the span that's asked
  // for.
  claim before sheet_plan.plan(sightings, facing, span) {
    facing == options.facing
      and span == options.span
      and any survey.look_around returned view { identical(sightings, view.sightings) }
  }

  claim before sheet.draw(_, pages, sightings, _, _) {
    any sheet_plan.plan(planned, _, _) returned plan {
      identical(sightings, planned) and identical(pages, plan)
    }
  }

  claim if succeeds { (result.sheet is none) == (options.sheet is none) }

  // It looks as far as it was asked to, and with that margin.
  claim before survey.look_around(_, _, _, asked, _, _) {
    asked.range == options.range * 1000.0 and asked.margin == options.margin
  }

  // The text ends with the list of what was found for all of the listed peaks.
  claim before survey.look_around(_, _, surveyed, _, _, _) { identical(surveyed, list) }
  claim before report.list_peaks(_, sightings) {
    any survey.look_around returned view { identical(sightings, view.sightings) }
  }

  claim if succeeds {
    any report.list_peaks returned listing { result.text.ends_with(listing) }
  }

  ground = load_grid(options)
  stand = viewpoint.locate(ground, list, options.from) catch viewpoint.Problem(problem) {
    // The missing height may have come from a later version of the file.
    ground.heights.text.fail_if_changed()
    fail BadInput { message: "\"{options.from}\" {problem.message}" }
  }

  eye = Eye {
    place: stand.place,
    height: stand.ground_height + options.eye,
    refraction: options.refraction,
  }

  limits = survey.Limits { range: options.range * 1000.0, margin: options.margin }
  workers = min(cores.count(), most_workers)
  title = heading(stand, options)
  if options.sheet is some(file) {
    // The pages depend on the verdicts, so their ridges take a second sweep.
    sightings = survey.look_around(ground, eye, list, limits, [], workers).sightings
    pages = sheet_plan.plan(sightings, options.facing, options.span)
    ridges = survey.ridges_along(ground, eye, limits, sheet.bearings(pages), workers)
    ground.heights.text.fail_if_changed()
    return Output {
      text: "{title}\n\n{sheet.summary(file.text(), pages)}" + report.list_peaks(ground, sightings),
      sheet: sheet.draw(title, pages, sightings, ridges, options.declination),
    }
  }

  frame = Frame {
    facing: options.facing,
    span: options.span,
    width: options.width else usual_width(),
    has_colour: options.colour or is_colour_usual(),
  }

  view = survey.look_around(ground, eye, list, limits, frame.bearings(), workers)
  ground.heights.text.fail_if_changed()
  Output {
    text: "{title}\n" + panorama.draw(view, frame) + report.list_peaks(ground, view.sightings),
  }
}

// The grid is read in parts, so if another program rewrites it meanwhile, the work starts again.
const retries = 3

fn describe_steady_view(options: Options) -> Output {
  // It tries four times at most, and gives up on a changing grid no sooner.
  claim describe_view.calls.size <= 4
  claim if fails io.Error { reason: :changed, .. } {
    load_peaks failed _ or describe_view.calls.size == 4
  }

  claim if succeeds {
    any describe_view returned output { result == output }
  }

  claim if succeeds { (result.sheet is none) == (options.sheet is none) }

  list = load_peaks(options.peaks)
  for _ in 0..retries {
    return describe_view(options, list) catch io.Error { reason: :changed, .. } { continue }
  }

  describe_view(options, list)
}

// Why the file that --sheet names is left alone.
table Refusal | message: LogLine {
  is_input    | "would be written over the grid or the peak list"
  not_a_sheet | "would replace a file that isn't a sheet"
}

fn starts_as_sheet(path: Path) -> Bool {
  file = io.open(path) catch io.Error { reason: :denied, .. } { return false }
  file.read_exact(0, sheet.opening.size) == copy sheet.opening.bytes
}

fn refuse_other_files(file: cli.File, options: Options) {
  path = file.path()
  if io.is_same_file(path, options.grid.path()) or io.is_same_file(path, options.peaks.path()) {
    fail Refusal.is_input
  }

  // Nothing says which file a pipe came from, so any that isn't a sheet may be an input.
  if is_output_stream(file) { return }
  stat = io.stat(path) else return
  if stat.kind is not :file or stat.size == 0 or starts_as_sheet(path) { return }

  // A file that can't be written is reported as that, whatever it holds.
  if FileInfo.check_access(path, :write) is :failed(reason) { fail io.error(path, reason) }
  fail Refusal.not_a_sheet
}

// A sheet is added to these, even if the shell has sent them to a file.
fn is_output_stream(file: cli.File) -> Bool {
  file.text() is "/dev/stdout" | "/dev/stderr" | "/dev/fd/1" | "/dev/fd/2"
}

spec fn holds_nothing_but_a_sheet(path: Path, found: io.Stat?) -> Bool {
  every contents: List<u8> {
    if found is some(stat)
        and stat.kind is :file
        and stat.size > 0
        and io.holds(path.display(), contents) {
      contents.starts_with("<!doctype html>")
    }
  }
}

fn save_sheet(file: cli.File, options: Options, text: Str) {
  // The file is only saved once the system has said that it's neither the grid nor the peak list.
  claim before io.save(path, _, _) {
    io.is_same_file(path, options.grid.path()) returned false
      and io.is_same_file(path, options.peaks.path()) returned false
  }

  // Nor does it replace any file that has something in it, unless that starts as a sheet does.
  claim before io.save(path, _, _) {
    is_output_stream(file) or any io.stat(checked) returned found {
      checked == path and holds_nothing_but_a_sheet(path, found)
    }
  }

  claim if succeeds { io.save(file.path(), text.bytes, _) returned _ }

  refuse_other_files(file, options)
  io.save(file.path(), text)
}

fn report_refusal(file: cli.File, refusal: Refusal) -> u8 {
  io.report(2, "skyline: --sheet {file} {refusal.message}")
}

fn main() -> u8 {
  // If it exits with 0 after a view was described, that's exactly what it printed.
  claim every describe_steady_view returned output { result != 0 or io.printed() == output.text }

  // No file is changed but by `save_sheet`, and there only by `io.save`, which is all or nothing.
  claim never uses files except [files.read, io.save]
  claim never uses io.save except [save_sheet]

  // What's saved is the whole sheet, and the inputs that it's kept off are the ones that were read.
  claim before save_sheet(_, given, text) {
    any describe_steady_view(used) returned output {
      identical(given, used) and output.sheet == text
    }
  }

  // Nothing is printed about a sheet until it's been saved.
  claim before io.with_stdout(_) {
    every describe_steady_view returned output {
      if output.sheet is some(text) { save_sheet(_, _, text) returned _ }
    }
  }

  options = cli.read<Options>("skyline") catch e { return cli.report(e) }
  if options.sheet is some(file) {
    // Any other trouble with these paths comes up again, when its own file is read or saved.
    refuse_other_files(file, options) catch failure {
      if failure is Refusal(refusal) { return report_refusal(file, refusal) }
    }
  }

  output = describe_steady_view(options) catch failure {
    return match failure {
      BadInput(bad) => io.report(1, "skyline: {system.unquoted_line(bad.message)}")
      io.Error(e) => io.report(2, "skyline: {e}")
    }
  }

  if options.sheet is some(file) and output.sheet is some(text) {
    save_sheet(file, options, text) catch failure {
      return match failure {
        Refusal(refusal) => report_refusal(file, refusal)
        io.Error(e) => io.report(3, "skyline: the sheet {file} wasn't written: {e}")
      }
    }
  }

  io.with_stdout(add => add(output.text)) catch e {
    return io.report(3, "skyline: output was lost: {e}")
  }

  0
}
