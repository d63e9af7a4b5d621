import icons { Icon }
import widgets/toasts
import widgets/tooltips
import ./address
import ./trip
import ./views/correction_dialog { CorrectionDialog }
import ./views/finder { Finder }
import ./views/hotel_sheet { HotelSheet }

view Page() at "/" {
  <header class="masthead">
    <div class="page-width">
      <a class="name" href="/"><Icon name={icons.ear}/>"Overheard"</a>
    </div>
  </header>
  <main><Finder/></main>
  if trip.hotels.first_where(it => address.hotel_id == it.hotel.id) is some(opened) {
    <HotelSheet assessment={opened} key={opened.hotel.id}/>
  }
  <CorrectionDialog/>
  <toasts.ToastList/>
  <tooltips.Tooltips/>
}
