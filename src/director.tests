// A director at a screen of 80 by 24, for tests. It runs the view with no terminal and no disk.
import extra/term_ui as ui
import ./app { App }
import ./field
import ./route { Route }
import ./sheets
import ./show { Show }
import ./view

pub data Director { app: App, session: ui.Session, screen: Text = "", cursor: (Int, Int)? = none }

pub fn Director.new(take start: Show = Show.starter()) -> Director {
  Director { app: App.new(start), session: ui.Session.new((80, 24)) }
}

pub fn Director.press(edit self, typed: Str) {
  @session.send_keys(typed, uses_alt: false)
  frame =
    @session.render((edit provider) => with ui.View = edit provider { view.screen(edit @app) })
  (@screen, @cursor) = (frame.text(), frame.cursor)
}

pub fn Director.wait(edit self, time: Duration) {
  @session.advance(time)
  @press("")
}

pub fn director_after(typed: Str) -> Director {
  var director = Director()
  director.press(typed)
  director
}

pub fn screen_after(typed: Str) -> Text { director_after(typed).screen }

pub fn Director.shows(self, first: Str, second: Str) -> Bool {
  @screen.contains(first) and @screen.contains(second)
}

// All that can be read, as one line.
pub fn Director.words(self) -> Text { @screen.words().list().join(" ") }

// The rows between the header and the timeline.
pub fn Director.field_text(self) -> Text { @screen.lines()[1..20].join("") }

// Where the section stands in the current set, in steps from the 50 and the front hash.
pub fn Director.spots(self, section: Char) -> List<(Int, Int)> {
  seats = @app.move().seats.filter(seat => seat.section == section)
  seats.map(seat => (seat.at.x / 4, seat.at.y / 4 - 28))
}

pub fn Director.places(self, set: Size) -> List<field.Point> {
  @app.chart().moves[set].courses.map(way => way.to)
}

// In the move into set 2.
pub fn Director.route(self, marcher: Size) -> Route { @app.chart().moves[1].courses[marcher].route }

pub fn Director.troubles(self) -> Size { @app.chart().moves.sum(move => move.troubles.size) }

pub fn Director.sheet(self, marcher: Size) -> Text {
  sheets.sheet("show", @app.show(), @app.chart(), marcher)
}
