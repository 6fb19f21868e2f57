import ./board/board { Board }
import ./panels/report { Report }
import ./panels/timeline { Timeline }

view Page() {
  <div class="app dark">
    <header class="top-bar"><h1>"Where the Teams Meet"</h1></header>
    <main class="workbench">
      <Board/>
      <Timeline/>
    </main>
    <Report/>
  </div>
}
