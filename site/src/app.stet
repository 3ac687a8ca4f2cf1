import ./advice_view { Advice }
import ./loom_view { LoomView }
import ./session

view Page() {
  <div class="workshop dark" on.keydown.escape={session.put_back()}>
    <header><h1>"The Missing Woven Strip"</h1></header>
    <main>
      <section class="bench" aria-label="Loom">
        <Advice/>
        <div class="loom-room"><LoomView/></div>
      </section>
    </main>
  </div>
}
