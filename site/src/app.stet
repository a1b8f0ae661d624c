// A month of duties for a high-speed fleet, with the inspections that follow from it.
import widgets/tooltips
import ./board/board { Board }
import ./store
import ./words

view Page() {
  <main>
    <h1>{words.month(store.plan)}</h1>
    <section class="panel"><Board lens={:since(:a)}/></section>
    <tooltips.Tooltips/>
  </main>
}
