// The controls for how much evidence is enough.
import icons { Icon }
import widgets/menus
import ../rules/standards { Discount, Standard }
import ../trip

pub view StandardSettings() {
  standard = trip.standard

  <menus.Popover popup_label="How much evidence is enough">
    view label() { <Icon name={icons.sliders_horizontal}/> "What's enough?" }
    <div class="settings">
      <label>
        <span>"Votes needed on a topic: " <b>"{standard.least_mentions}"</b></span>
        <input
          type="range"
          aria-label="Votes needed"
          min="1"
          max="8"
          value={standard.least_mentions}
          on.input={trip.adjust_standard(:mentions(value))}
        />
        <small>"Each review has one vote on each topic."</small>
      </label>
      <label>
        <span>"Share in favor: " <b>"{standard.least_percent}%"</b></span>
        <input
          type="range"
          aria-label="Share in favor"
          min="55"
          max="100"
          step="5"
          value={standard.least_percent}
          on.input={trip.adjust_standard(:share(value))}
        />
      </label>
      <label>
        "A review from before a renovation is worth"
        <select
          aria-label="Before a renovation"
          value={standard.discount}
          on.change={trip.adjust_standard(:discount(value))}
        >
          for discount in Discount.all { <option value={discount.name}>{discount.label}</option> }
        </select>
        <small>"That's only on the topics that the work affected."</small>
      </label>
      <button
        class="small"
        disabled={standard == Standard {}}
        on.click={trip.adjust_standard(:usual)}
      >
        "Back to the usual"
      </button>
    </div>
  </menus.Popover>
}
