import widgets/dialog
import widgets/tabs
import widgets/toasts
import widgets/tooltips
import ./screens
import ./views/desk { Desk }
import ./views/draft_room { DraftRoom }
import ./views/honors { Celebration }
import ./views/masthead { Masthead }
import ./views/matchday { Matchday }
import ./views/squad { Squad }
import ./views/toolbar { Toolbar }
import ./views/wall { Wall }

view Page() {
  <div class="light page">
    <Masthead/>
    <Toolbar/>
    <main class="page-width">
      <tabs.Panel id="screens">
        match screens.current {
          :desk => <Desk/>
          :squad => <Squad/>
          :season => <Matchday/>
          :picks => <DraftRoom/>
          :history => <Wall/>
        }
      </tabs.Panel>
    </main>
    <Celebration/>
    <dialog.ConfirmDialog/>
    <toasts.ToastList/>
    <tooltips.Tooltips/>
  </div>
}
