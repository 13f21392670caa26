import icons { Icon }
import ./views/summary { Summary }
import ./views/weighings { Weighings }

view Page() {
  <div class="app">
    <header class="masthead">
      <h1><Icon name={icons.plane}/>"The Aircraft Gained Weight"</h1>
    </header>
    <main class="bench">
      <Summary/>
      <Weighings/>
    </main>
  </div>
}
