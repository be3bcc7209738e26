// skyline GRID PEAKS --from PLACE
//
// Reads the options and the files, has the view worked out and any sheet saved, and prints.
import cli
import cores
import io
import system
import ./earth { Eye }
import ./format
import ./grid { Grid }
import ./grid_file
import ./panorama { Frame, Width }
import ./peaks { Peak }
import ./picture { Span }
import ./projection
import ./report
import ./sheet
import ./sheet_file { Refusal }
import ./sheet_plan
import ./source
import ./survey
import ./viewpoint { Viewpoint }

type Metres = F64 where 0.0 <= it <= earth.max_height, "must be from 0 to 12,000"

type Kilometres = F64
  where 0.0 < it <= projection.max_distance / 1000.0, "must be above 0, and at most 1,000"

type Refraction = F64 where -1.0 <= it <= 1.0, "must be from -1 to 1"
type Bearing = F64 where 0.0 <= it <= 360.0, "must be from 0 to 360"
type Declination = F64 where -180.0 <= it <= 180.0, "must be from -180 to 180"

// Draws the view from a summit, and names the peaks that can be seen.
data Options {
  grid: cli.File,  // heights in metres, as an Esri ASCII grid in degrees
  peaks: cli.File,  // a CSV file with name, latitude, longitude and height
  from: Text,  // a listed peak's name, or LATITUDE,LONGITUDE
  eye: Metres = 2.0,  // the eye's height above the ground
  range: Kilometres = 200.0,  // how far to look
  refraction: Refraction = 0.13,  // how much light bends, as a share of the earth's curve
  margin: Metres = 5.0,  // how wrong the grid's heights may be
  sea: Bool,  // take missing and negative heights to be the sea
  facing: Bearing = 180.0,  // the bearing in the middle of the picture
  span: Span = 360.0,  // how much of the horizon to draw
  width: Width?,  // the picture's width, which is the terminal's by default
  colour: Bool,  // colour the ridges by distance, even if the output isn't a terminal
  sheet: cli.File?,  // write the picture to this HTML file instead, to print on A4
  declination: Declination?,  // add magnetic bearings to the sheet, with east positive
} where declination is none or sheet is not none, "--declination needs --sheet"

Options is cli.Cli {
  grid as "GRID",
  peaks as "PEAKS",
  from as "--from PLACE",
  eye as "--eye METRES",
  range as "--range KM",
  refraction as "--refraction K",
  margin as "--margin METRES",
  sheet as "--sheet FILE",
  declination as "--declination N"
}

// Something that's wrong with what the user gave.
data BadInput { message: Text }

fn load_grid(options: Options) -> Grid {
  var ground = grid_file.read_ascii(source.open(options.grid.path())) catch grid_file.Problem(e) {
    fail BadInput { message: "{options.grid.text()}: {e}" }
  }

  ground.heights.has_sea = options.sea
  ground
}

fn load_peaks(file: cli.File) -> List<Peak> {
  text = io.read_text(file.path())
  peaks.read_list(text) catch e { fail BadInput { message: "{file.text()}: {e}" } }
}

fn heading(stand: Viewpoint, options: Options) -> Text {
  height = format.height_text(stand.ground_height)
  "From {stand.title}, {height}, looking out to {options.range} km"
}

fn usual_width() -> Width {
  if Terminal.size(:output) is :ok(columns, _) and columns > 0 {
    columns.clamp(40, 500)
  } else {
    100
  }
}

fn is_colour_usual() -> Bool {
  Terminal.is_terminal(:output) and (Env.get("NO_COLOR")?.size else 0) == 0
}

// Each worker has its own copy of the findings, so more would mostly add memory and joining.
const most_workers = 16

fn worker_count() -> Size { min(cores.count(), most_workers) }

fn Options.limits(self) -> survey.Limits {
  survey.Limits { range: @range * 1000.0, margin: @margin }
}

fn Options.eye_at(self, stand: Viewpoint) -> Eye {
  Eye { place: stand.place, height: stand.ground_height + @eye, refraction: @refraction }
}

// `text` is for the terminal, and `sheet` for the file that --sheet names.
data Output { text: Text, sheet: Text? = none }

fn describe_picture(options: Options, ground: Grid, stand: Viewpoint, list: [Peak]) -> Output {
  // Nothing is drawn until the file has been checked again, after the last of it was read.
  claim before panorama.draw(_, _) {
    after survey.look_around returned _ { source.Source.fail_if_changed returned _ }
  }

  frame = Frame {
    facing: options.facing,
    span: options.span,
    width: options.width else usual_width(),
    has_colour: options.colour or is_colour_usual(),
  }

  (eye, limits) = (options.eye_at(stand), options.limits())
  view = survey.look_around(ground, eye, list, limits, frame.bearings(), worker_count())
  ground.heights.text.fail_if_changed()
  strips = panorama.draw(view, frame)
  Output { text: "{heading(stand, options)}\n{strips}" + report.list_peaks(ground, view.sightings) }
}

fn describe_sheet(
  options: Options,
  ground: Grid,
  stand: Viewpoint,
  list: [Peak],
  file: cli.File,
) -> Output {
  // Nothing is drawn until the file has been checked again, after the last of it was read.
  claim before sheet.draw(_, _, _, _, _) {
    after survey.ridges_along returned _ { source.Source.fail_if_changed returned _ }
  }

  // The pages are planned from the same sightings as the list, and over the span that's asked for.
  claim before sheet_plan.plan(sightings, facing, span) {
    facing == options.facing
      and span == options.span
      and any survey.look_around returned view { identical(sightings, view.sightings) }
  }

  claim before sheet.draw(_, pages, sightings, _, _) {
    any sheet_plan.plan(planned, _, _) returned plan {
      identical(sightings, planned) and identical(pages, plan)
    }
  }

  // The pages depend on the verdicts, so their ridges take a second sweep.
  (eye, limits, workers) = (options.eye_at(stand), options.limits(), worker_count())
  sightings = survey.look_around(ground, eye, list, limits, [], workers).sightings
  pages = sheet_plan.plan(sightings, options.facing, options.span)
  ridges = survey.ridges_along(ground, eye, limits, sheet.bearings(pages), workers)
  ground.heights.text.fail_if_changed()
  title = heading(stand, options)
  Output {
    text: "{title}\n\n{sheet.summary(file.text(), pages)}" + report.list_peaks(ground, sightings),
    sheet: sheet.draw(title, pages, sightings, ridges, options.declination),
  }
}

fn describe_view(options: Options, list: [Peak]) -> Output {
  claim if succeeds { (result.sheet is none) == (options.sheet is none) }

  // Each kind of picture is only drawn by the function that has the claims about it.
  claim never uses panorama.draw except [describe_picture]
  claim never uses sheet_plan.plan except [describe_sheet]
  claim never uses sheet.draw except [describe_sheet]

  // It looks as far as it was asked to, and with that margin.
  claim before survey.look_around(_, _, _, asked, _, _) {
    asked.range == options.range * 1000.0 and asked.margin == options.margin
  }

  // The text ends with the list of what was found for all of the listed peaks.
  claim before survey.look_around(_, _, surveyed, _, _, _) { identical(surveyed, list) }
  claim before report.list_peaks(_, sightings) {
    any survey.look_around returned view { identical(sightings, view.sightings) }
  }

  claim if succeeds {
    any report.list_peaks returned listing { result.text.ends_with(listing) }
  }

  ground = load_grid(options)
  stand = viewpoint.locate(ground, list, options.from) catch viewpoint.Problem(problem) {
    // The missing height may have come from a later version of the file.
    ground.heights.text.fail_if_changed()
    fail BadInput { message: "\"{options.from}\" {problem.message}" }
  }

  match options.sheet {
    some(file) => describe_sheet(options, ground, stand, list, file)
    none => describe_picture(options, ground, stand, list)
  }
}

// The grid is read in parts, so if another program rewrites it meanwhile, the work starts again.
const retries = 3

fn describe_steady_view(options: Options) -> Output {
  // It tries four times at most, and gives up on a changing grid no sooner.
  claim describe_view.calls.size <= 4
  claim if fails io.Error { reason: :changed, .. } {
    load_peaks failed _ or describe_view.calls.size == 4
  }

  claim if succeeds {
    any describe_view returned output { result == output }
  }

  claim if succeeds { (result.sheet is none) == (options.sheet is none) }

  list = load_peaks(options.peaks)
  for _ in 0..retries {
    return describe_view(options, list) catch io.Error { reason: :changed, .. } { continue }
  }

  describe_view(options, list)
}

fn report_refusal(file: cli.File, refusal: Refusal) -> u8 {
  io.report(2, "skyline: --sheet {file} {refusal.message}")
}

fn main() -> u8 {
  // If it exits with 0 after a view was described, that's exactly what it printed.
  claim every describe_steady_view returned output { result != 0 or io.printed() == output.text }

  // No file is changed but by `sheet_file.save`, and there only by the all-or-nothing `io.save`.
  claim never uses files except [files.read, io.save]
  claim never uses io.save except [sheet_file.save]

  // What's saved is the whole sheet, and the inputs that it's kept off are the ones that were read.
  claim before sheet_file.save(_, grid, peak_list, text) {
    any describe_steady_view(used) returned output {
      identical(grid, used.grid) and identical(peak_list, used.peaks) and output.sheet == text
    }
  }

  // Nothing is printed about a sheet until it's been saved.
  claim before io.with_stdout(_) {
    every describe_steady_view returned output {
      if output.sheet is some(text) { sheet_file.save(_, _, _, text) returned _ }
    }
  }

  options = cli.read<Options>("skyline") catch e { return cli.report(e) }
  if options.sheet is some(file) {
    // Any other trouble with these paths comes up again, when its own file is read or saved.
    sheet_file.refuse_other_files(file, options.grid, options.peaks) catch failure {
      if failure is Refusal(refusal) { return report_refusal(file, refusal) }
    }
  }

  output = describe_steady_view(options) catch failure {
    return match failure {
      BadInput(bad) => io.report(1, "skyline: {system.unquoted_line(bad.message)}")
      io.Error(e) => io.report(2, "skyline: {e}")
    }
  }

  if options.sheet is some(file) and output.sheet is some(text) {
    sheet_file.save(file, options.grid, options.peaks, text) catch failure {
      return match failure {
        Refusal(refusal) => report_refusal(file, refusal)
        io.Error(e) => io.report(3, "skyline: the sheet {file} wasn't written: {e}")
      }
    }
  }

  io.with_stdout(add => add(output.text)) catch e {
    return io.report(3, "skyline: output was lost: {e}")
  }

  0
}
