import icons { Icon }
import locale
import ../address
import ../rules/evidence { Assessment }
import ../rules/hotels { Hotel }
import ../rules/shortlist
import ../rules/topics { Topic }
import ../trip
import ./facade { Facade }
import ./my_hotels { HotelButtons }
import ./quotes { BothSides }
import ./score { Score }

pub view HotelCard(assessment: Assessment) {
  hotel = assessment.hotel

  <li class="hotel" id="hotel-{hotel.id}">
    <div class="about">
      <Nameplate assessment={assessment}><h3>{hotel.name}</h3></Nameplate>
      <Particulars hotel={hotel}/>
      <button
        class="small"
        aria-label="All the evidence for {hotel.name}"
        on.click={address.open_hotel(hotel.id, trip.ticked.first())}
      >
        "All the evidence"
        <Icon name={icons.arrow_right}/>
      </button>
      <HotelButtons hotel={hotel}/>
    </div>
    <div class="topics">
      if trip.ticked.is_empty() {
        for topic in Topic.all { <Score evidence={assessment.on(topic)}/> }
      }
      for topic in trip.ticked {
        <div class="topic">
          <Score evidence={assessment.on(topic)}/>
          <BothSides
            evidence={assessment.on(topic)}
            limit={if trip.ticked.size == 1 { 2 } else { 1 }}
          />
        </div>
      }
    </div>
  </li>
}

// The children are the heading.
pub view Nameplate(assessment: Assessment, children: view()) {
  hotel = assessment.hotel

  <div class="nameplate">
    <div class="portrait">
      <Facade hotel_id={hotel.id} group={shortlist.group_of(assessment, trip.ticked)}/>
    </div>
    <div>
      children()
      if not hotel.area.is_empty() { <p class="muted">{hotel.area}</p> }
      <p class="muted"><b>"${hotel.price}"</b> " a night"</p>
    </div>
  </div>
}

pub view Particulars(hotel: Hotel) {
  if not hotel.brochure.is_empty() {
    <p class="brochure">"The brochure says: " <i>"“{hotel.brochure}”"</i></p>
  }
  if hotel.renovation is some(renovation) {
    <p class="renovation">
      <Icon name={icons.hammer}/>
      <span>"{renovation.work}, " <time>{locale.date(renovation.finished)}</time></span>
    </p>
  }
}
