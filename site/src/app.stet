import ./views/finder { Finder }

view Page() {
  <Finder/>
}
