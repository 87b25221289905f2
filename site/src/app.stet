import widgets/dialog
import ./views/masthead { Masthead }
import ./views/squad { Squad }

view Page() {
  <div class="light">
    <Masthead/>
    <main class="page-width"><Squad/></main>
    <dialog.ConfirmDialog/>
  </div>
}
