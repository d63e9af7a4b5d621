import icons { Icon }
import locale
import ../rules/evidence { Assessment }
import ../rules/hotels { Hotel }
import ../rules/topics { Topic }
import ../trip
import ./score { Score }

pub view HotelCard(assessment: Assessment) {
  hotel = assessment.hotel

  <li class="hotel" id="hotel-{hotel.id}">
    <div class="about">
      <div>
        <h3>{hotel.name}</h3>
        <p class="muted">"{hotel.area} · " <b>"${hotel.price}"</b> " a night"</p>
      </div>
      <Particulars hotel={hotel}/>
    </div>
    <div class="topics">
      for topic in (if trip.ticked.is_empty() { Topic.all.list() } else { trip.ticked }) {
        <Score evidence={assessment.on(topic)}/>
      }
    </div>
  </li>
}

pub view Particulars(hotel: Hotel) {
  <p class="brochure">"The brochure says: " <i>"“{hotel.brochure}”"</i></p>
  if hotel.renovation is some(renovation) {
    <p class="renovation">
      <Icon name={icons.hammer}/>
      <span>"{renovation.work}, {locale.date(renovation.finished)}"</span>
    </p>
  }
}
