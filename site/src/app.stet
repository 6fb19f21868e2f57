import ./board/board { Board }

view Page() {
  <div class="app dark">
    <header class="top-bar"><h1>"Where the Teams Meet"</h1></header>
    <main class="workbench">
      <Board/>
    </main>
  </div>
}
