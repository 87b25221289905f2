// The tabs, which stay in view as the page scrolls.
import widgets/tabs
import ../screens { Screen }

pub view Toolbar() {
  <div class="bar">
    <div class="page-width inside">
      <tabs.Tabs
        id="screens"
        aria-label="Screens"
        items={Screen.all}
        selected={screens.current}
        on.select={screens.show(value)}
      >
        view label(screen) { {screen.title} }
      </tabs.Tabs>
    </div>
  </div>
}
