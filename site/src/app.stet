import icons { Icon }
import widgets/tooltips
import ./views/finder { Finder }

view Page() {
  <header class="masthead">
    <div class="page-width">
      <a class="name" href="/"><Icon name={icons.ear}/>"Overheard"</a>
    </div>
  </header>
  <main><Finder/></main>
  <tooltips.Tooltips/>
}
