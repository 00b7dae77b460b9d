import icons { Icon }
import site
import ./welcome { Welcome }

const config = site.Config { base: "./" }

view Page() {
  <div class="app">
    <header class="masthead">
      <span class="name"><Icon name={icons.hammer}/>"Boiler Stay Sounding"</span>
    </header>
    <main><Welcome/></main>
  </div>
}
