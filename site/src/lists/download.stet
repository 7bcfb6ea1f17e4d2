// The named households, as a list that can be imported again.
import ../order/guests { Group }
import ../order/household { Household }
import ../order/wedding { Wedding }
import ./columns { download_headings }
import ../spreadsheets { spreadsheet }

pub fn guest_list_csv(groups: [Group], wedding: Wedding) -> Text {
  rows = groups.flat_map(group => group.households.map(each => row_for(each, group, wedding)))
  spreadsheet([download_headings(wedding)] + rows)
}

fn row_for(household: Household, group: Group, wedding: Wedding) -> List<Text> {
  details: List<Text> = [household.name, group.name, household.language.label, household.address]
  answers: List<Text> =
    wedding.events.map(event => if household.event_ids.has(event.id) { "yes" } else { "no" })
  details + answers
}
