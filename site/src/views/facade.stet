// A drawing of a hotel's front. Its windows are lit while it's on the shortlist.
import ../rules/collections
import ../rules/shortlist { Group }
import ../rules/town

type Roof = gable | steps | flat | mansard | dome | belfry | sawtooth

data Design { floors: Int, bays: Int, roof: Roof, wall: Literal }

// The traveler's own hotels take the town's designs in turn.
fn design_of(hotel_id: Str) -> Design {
  number = collections.number_of(hotel_id) else return town_design(hotel_id)
  town_design(town.all[number.floor_mod(town.all.size)].id)
}

table town_design(hotel_id: Str) -> Design {
  "cloister"   => Design { floors: 2, bays: 4, roof: :belfry, wall: "#d9c7a3" }
  "signal"     => Design { floors: 3, bays: 3, roof: :gable, wall: "#c2634a" }
  "tranquil"   => Design { floors: 4, bays: 3, roof: :flat, wall: "#8fb8c9" }
  "lantern"    => Design { floors: 3, bays: 3, roof: :steps, wall: "#e0a64e" }
  "figtree"    => Design { floors: 2, bays: 3, roof: :gable, wall: "#93b58a" }
  "meridian"   => Design { floors: 4, bays: 5, roof: :dome, wall: "#e9dfd0" }
  "saltloft"   => Design { floors: 4, bays: 3, roof: :gable, wall: "#b7c0cc" }
  "customs"    => Design { floors: 3, bays: 4, roof: :mansard, wall: "#cfa987" }
  "marguerite" => Design { floors: 3, bays: 3, roof: :mansard, wall: "#e3a3a8" }
  "bunkhouse"  => Design { floors: 2, bays: 3, roof: :steps, wall: "#5f9ea0" }
  "belvedere"  => Design { floors: 3, bays: 4, roof: :flat, wall: "#e6c27a" }
  "weavers"    => Design { floors: 3, bays: 4, roof: :sawtooth, wall: "#b5705c" }
  else         => Design { floors: 3, bays: 3, roof: :gable, wall: "#b7c0cc" }
}

const bay_width = 18
const floor_height = 22
const margin = 6
const ground = 140

pub fn width_of(hotel_id: Str) -> Int { design_of(hotel_id).bays * bay_width + 2 * margin }

pub view Facade(hotel_id: Str, group: Group) {
  design = design_of(hotel_id)
  width = width_of(hotel_id)
  eaves = ground - design.floors * floor_height - margin

  <svg viewBox="0 0 {width} {ground}" class="facade-{group.name}" aria-hidden="true">
    <g fill={design.wall} class="walls">
      <RoofShape roof={design.roof} width={width} eaves={eaves}/>
      <rect y={eaves} width={width} height={ground - eaves}/>
      <rect class="slate" y={eaves - 1} width={width} height="2.5"/>
    </g>
    for floor in 0..design.floors {
      for bay in 0..design.bays {
        is_door = floor == 0 and bay == design.bays / 2
        x = margin + bay * bay_width + 4
        y = ground - floor * floor_height - 15

        // The lamps come on one after another, in no obvious order.
        <path
          class="window"
          class.door={is_door}
          d="M{x} {y}a5 4 0 0 1 10 0v{if is_door { 15 } else { 9 }}h-10z"
          style.transition-delay="{(floor * 5 + bay * 3) % 7 * 70}ms"
        />
      }
    }
  </svg>
}

view RoofShape(roof: Roof, width: Int, eaves: Int) {
  middle = width / 2

  match roof {
    :gable => <path
      class="slate"
      d="M0 {eaves}L{middle} {eaves - 26}l16 13v-11h7v17L{width} {eaves}z"
    />
    :steps => <path d="M0 {eaves}v-7h8v-8h8v-8h8v-8H{width - 24}v8h8v8h8v8h8v7z"/>
    :flat => <path d="M0 {eaves}v-9h7v4H{width - 7}v-4h7v9z"/>
    :mansard => <path class="slate" d="M0 {eaves}l8-18h6v-7h6v7H{width - 8}l8 18z"/>
    :dome => <path
      class="slate"
      d="M0 {eaves}l6-11H{middle - 20}q0-20 19-21v-11h2v11q19 1 19 21H{width - 6}l6 11z"
    />
    :belfry => {
      <path class="slate" d="M0 {eaves}l10-15H{width - 10}l10 15zM6 {eaves - 38}l14-26l14 26z"/>
      <path fill-rule="evenodd" d="M9 {eaves}v-38h22v38zM16 {eaves - 18}v-9a4 4 0 0 1 8 0v9z"/>
    }
    :sawtooth => <path
      class="slate"
      d="M0 {eaves}v-16l22 12v-12l22 12v-12l22 12v-36h9v36H{width}v4z"
    />
  }
}
