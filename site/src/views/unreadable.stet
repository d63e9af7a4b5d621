// Warns that saved work couldn't be read, so that nobody trusts a shortlist that ignores it.
import icons { Icon }
import ../collection
import ../notebook
import ../trip

pub view UnreadableWarnings() {
  if collection.is_unreadable {
    <Warning contents="hotels, with their reviews and corrections," is_blank={collection.is_blank}/>
  }
  if notebook.is_unreadable {
    <Warning contents="corrections and phrases" is_blank={notebook.is_blank}/>
  }
  if trip.is_unreadable {
    <Warning contents="ticks and settings" is_blank={trip.is_blank}/>
  }
}

// A tab keeps what it had read before the damage, and any change that it couldn't save.
view Warning(contents: Str, is_blank: Bool) {
  exception = if is_blank { "" } else { ", apart from what this tab remembers" }

  <div class="band" role="alert">
    <p class="page-width">
      <Icon name={icons.triangle_alert}/>
      "Your saved {contents} couldn't be read, so the page is using the defaults for those{exception}. Your next change to them will replace what was saved."
    </p>
  </div>
}
