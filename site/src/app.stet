import ./loom_view { LoomView }

view Page() {
  <div class="workshop dark">
    <header><h1>"The Missing Woven Strip"</h1></header>
    <main>
      <section class="bench" aria-label="Loom">
        <div class="loom-room"><LoomView/></div>
      </section>
    </main>
  </div>
}
