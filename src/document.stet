// The open show, with its history and its chart. Every edit goes through here.
import ./chart { Chart }
import ./history { History }
import ./show { Edit, Show }

// `title` says what the edit that led here did, and `set` is where to see it.
pub data Version { show: Frozen<Show>, title: Text, set: Size }

pub type Document { pub readonly history: History<Version>, pub readonly chart: Frozen<Chart> }

// The show must have passed its check.
pub fn Document.new(take show: Show) -> Document {
  chart = Frozen.of(Chart.of(show))
  Document { history: History.new(Version { show: Frozen.of(show), title: "", set: 0 }), chart }
}

pub fn Document.show(self) -> read Show { @history.current().show.value }
