import widgets/dialog
import widgets/tabs
import widgets/toasts
import widgets/tooltips
import ./career
import ./rules/game { Game }
import ./rules/history { Deal }
import ./screens
import ./views/desk { Desk }
import ./views/draft_room { DraftRoom }
import ./views/honors { Celebration }
import ./views/masthead { Masthead }
import ./views/matchday { Matchday }
import ./views/squad { Squad }
import ./views/toolbar { Toolbar }
import ./views/wall { Wall }

// Every deal, even one between rivals, goes through the method that claims the rules of a trade.
claim never uses Deal.new except [Game.make_trade]

// Starting over is the one thing that erases the records, so it's always confirmed first.
claim before career.start_over(_) { dialog.confirm returned true }

// So is a release, which can't be undone once its window has closed.
claim before career.release(_) { dialog.confirm returned true }

view Page() {
  <div class="light page" id="top">
    <Masthead/>
    <Toolbar/>
    <main class="page-width">
      if career.is_save_unreadable {
        <p class="alert warning" role="alert">
          "Your saved game couldn’t be read, so this is a new one."
        </p>
      }
      <tabs.Panel id="screens">
        match screens.current {
          :desk => <Desk/>
          :squad => <Squad/>
          :season => <Matchday/>
          :picks => <DraftRoom/>
          :history => <Wall/>
        }
      </tabs.Panel>
    </main>
    <Celebration/>
    <dialog.ConfirmDialog/>
    <toasts.ToastList/>
    <tooltips.Tooltips/>
  </div>
}
