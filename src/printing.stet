// Sends the briefing to a file, or to the program's output.
import io
import system
import ./app { App }
import ./briefing
import ./plan { Plan }
import ./routes
import ./saver { Saver }
import ./sheet { Sheet }

pub type PrintError { pub message: LogLine }

// Saves the briefing in the working folder, and shows it.
pub fn print_to_file(edit app: App, edit saver: Saver) {
  chosen = saver.briefing_name(app.sheet.plan)
  text = briefing.text(app.sheet.value, chosen else saver.station, Clock.now())
    else return app.notice.add("Not printed. {routes.too_many_text}")
  app.page = :briefing(Frozen.of(text.lines().map(line => Text(line))))
  title = chosen else return app.notice.add(
    "Not printed: something else has changed the file, and there's no copy."
  )
  name = "{title}-briefing.txt"
  io.save("./{name}", text) catch e { return app.notice.add("Not printed: {e}") }
  app.notice = "Printed to {name}."
}

pub fn print_to_stdout(plan: Plan, station: Str) {
  text = briefing.text(Sheet.of(plan), station, Clock.now())
    else fail PrintError { message: "{system.unquoted_line(routes.too_many_text)}" }
  io.write_stdout(text) catch e { fail PrintError { message: "can't print the briefing: {e}" } }
}
