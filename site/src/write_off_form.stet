// The day and the reason with which a breeder writes off one plot, or several.
import ../../share/days { date_of, Day }
import ./layout { Field }

// `flagged_on` has the day of each open flag among the plots.
pub view WriteOffFields(today: Day, flagged_on: List<Day>) {
  <Field
    label="Day it was lost"
    hint="Visits before this day still count against its variety being earlier. Later ones don't, and nor do that day's."
    name="lost_on"
    type="date"
    value="{date_of(flagged_on.min() else today)}"
    required
  />
  <Field label="Reason" hint="Only breeders see this." name="reason" autocomplete="off" required/>
}
