import icons { Icon }
import widgets/dialog
import widgets/toasts
import widgets/tooltips
import ./address { Screen }
import ./collection
import ./correcting
import ./notebook
import ./trip
import ./views/comparison { Comparison }
import ./views/correction_dialog { CorrectionDialog }
import ./views/correction_list { CorrectionList }
import ./views/finder { Finder }
import ./views/hotel_form { HotelForm }
import ./views/hotel_sheet { HotelSheet }
import ./views/my_hotels { SetSwitch }
import ./views/paste_dialog { PasteDialog }
import ./views/phrase_editor { PhraseEditor }
import ./views/review_form { ReviewForm }
import ./views/unreadable { UnreadableWarnings }

// Nothing is saved but by these, so a new handler can't go around the rules.
claim never uses Storage.set except [
  collection.write,
  collection.undo,
  notebook.write,
  notebook.undo,
  trip.tick,
  trip.set_order,
  trip.choose_set,
  trip.adjust_standard,
]

// Nothing is undone unless the traveler asks.
claim before notebook.undo(_) { toasts.show_with_button returned true }
claim before collection.undo(_) { toasts.show_with_button returned true }

// The traveler's own phrase list is never thrown away without a yes.
claim before notebook.write(change) {
  if change == :restore_phrases { dialog.confirm returned true }
}

// Nor is one of their hotels.
claim before collection.write(change) {
  if change is :delete_hotel(_) { dialog.confirm returned true }
}

view Page() at "/" {
  <header class="masthead">
    <div class="page-width">
      <a class="name" href="/"><Icon name={icons.ear}/>"Overheard"</a>
      <SetSwitch/>
      <nav>
        for screen in Screen.all {
          <a href={address.link_to(screen)} aria-current={if screen == address.screen { "page" }}>
            {screen.label}
            if screen == :corrections and not correcting.all.is_empty() {
              <b>" {correcting.all.size}"</b>
            }
          </a>
        }
      </nav>
    </div>
  </header>
  <main>
    <UnreadableWarnings/>
    match address.screen {
      :hotels => <Finder/>
      :compare => <Comparison/>
      :phrases => <PhraseEditor/>
      :corrections => <CorrectionList/>
    }
  </main>
  if address.hotel_id is some(id) and trip.assessment(id) is some(opened) {
    <HotelSheet assessment={opened} key={opened.hotel.id}/>
  }
  <HotelForm/>
  <PasteDialog/>
  <ReviewForm/>
  <CorrectionDialog/>
  <dialog.ConfirmDialog/>
  <toasts.ToastList/>
  <tooltips.Tooltips/>
}
