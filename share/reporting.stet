// What a scout reports about a visit, and whether that still counts.
import ./field { PlotNumber }
import ./flowering { Visit }

pub type Note = Text where it.char_count() <= 300, "Keep the note to 300 characters."

// A report is `withdrawn` or `moved` by its scout, and `upheld` or `set_aside` by a breeder.
pub type Standing = filed | withdrawn | upheld | set_aside | moved(to: PlotNumber)

pub data Report {
  visit: Visit,
  scout_id: Text,
  note: Note,
  filed_at: Moment,
  standing: Standing = :filed,
  breeder_id: Text? = none,  // who last ruled on it
  moved_from: PlotNumber? = none,
}

pub fn Report.counts(self) -> Bool {
  claim result == (@standing is not :withdrawn | :set_aside | :moved(_))

  @standing is :filed | :upheld
}

// What the right plot gets when this report is moved there.
pub fn Report.moved_off(self, number: PlotNumber, now: Moment) -> Report {
  // The rules and the code both call this, so their proofs wouldn't notice a mistake in it.
  claim result.visit == @visit and result.scout_id == @scout_id and result.note == @note
  claim result.standing == :filed and result.moved_from == number

  Report { visit: @visit, scout_id: @scout_id, note: @note, filed_at: now, moved_from: number }
}

pub fn counted_visits(reports: [Report]) -> List<Visit> {
  reports.filter(report => report.counts()).map(report => report.visit)
}
