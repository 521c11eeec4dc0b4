// The tables under a storm's map, for those who may see all of it.
import widgets/tabs
import ../../share/grid { Square }
import ../../src/maps { StormMap }
import ./crew_list { CrewList }
import ./field_table { FieldTable }
import ./step_table { StepTable }

type Listing = steps | fields | crew

pub view Listings(storm_id: Text, map: StormMap, on.choose: Square) {
  var listing = Listing.steps
  live crew = map.review?.crew else []

  <tabs.Tabs
    id="listings"
    aria-label="Tables"
    items={Listing.all.filter(it => it is not :crew or map.review is not none)}
    selected={@listing}
    on.select={@listing = value}
  >
    view label(tab) {
      match tab {
        :steps => "Steps ({map.steps.size})"
        :fields => "Fields ({map.fields.size})"
        :crew => "Crew ({@crew.count(it => it.final_at is not none)} of {@crew.size} final)"
      }
    }
  </tabs.Tabs>
  <tabs.Panel id="listings">
    match @listing {
      :steps => <StepTable steps={map.steps} on.choose={on.choose(value.1)}/>
      :fields => <FieldTable map={map} on.choose={on.choose(value)}/>
      :crew => <CrewList storm_id={storm_id} crew={@crew}/>
    }
  </tabs.Panel>
}
