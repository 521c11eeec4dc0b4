// The tables under a storm's map, for those who may see all of it.
import widgets/tabs
import ../../src/maps { StormMap }
import ./field_table { FieldTable }
import ./step_table { StepTable }

type Listing = steps | fields

pub view Listings(map: StormMap, on.choose: Text) {
  var listing = Listing.steps

  <tabs.Tabs
    id="listings"
    aria-label="Tables"
    items={Listing.all}
    selected={@listing}
    on.select={@listing = value}
  >
    view label(tab) {
      match tab {
        :steps => "Steps ({map.steps.size})"
        :fields => "Fields ({map.fields.size})"
      }
    }
  </tabs.Tabs>
  <tabs.Panel id="listings">
    match @listing {
      :steps => <StepTable steps={map.steps} on.choose={on.choose(value.1)}/>
      :fields => <FieldTable mapped={map.fields} is_only_mine={false} on.choose={on.choose(value)}/>
    }
  </tabs.Panel>
}
