// A board that sorts fabric rolls into shade bands, and says which orders each band can fill.
import widgets/tooltips
import ./views/refusal { RefusalNotice }
import ./views/shade_board { ShadeBoard }

view Page() {
  <div class="page">
    <header class="top">
      <h1><img src="/favicon.svg" alt=""/>"Fabric Shade Bands"</h1>
    </header>
    <main><ShadeBoard/></main>
    <RefusalNotice/>
    <tooltips.Tooltips/>
  </div>
}
