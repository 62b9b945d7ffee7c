// The maker's half of the page.
import ./draft
import ./face { Face }
import ./masks { blank_mask }
import ./pad { Pad }
import ./secret { Expression }
import ./toolbox { Toolbox }

pub view Workshop() {
  <div class="workshop">
    <p class="lead">
      "Draw two faces, and the stripes will bend to hide them both. Bold, simple shapes work best."
    </p>
    <Toolbox/>
    <div class="easels">
      for expression in Expression.all { <Easel expression={expression}/> }
    </div>
  </div>
}

view Easel(expression: Expression) {
  fn replace_with(face: Face) { draft.set_face(expression, face) }

  <article class="easel">
    <header>
      <h2>"The {expression.name} face"</h2>
      <button class="ghost small" on.click={replace_with(Face.blank())}>"Clear"</button>
      <button class="ghost small" on.click={replace_with(draft.design.face(expression).inverted())}>
        "Invert"
      </button>
      <button
        class="ghost small"
        on.click={
          replace_with(blank_mask())
          draft.choose_brush(draft.Brush { ..draft.brush, is_ink: false })
        }
      >
        "Carve a mask"
      </button>
    </header>
    <figure><Pad expression={expression}/><figcaption>"Draw here"</figcaption></figure>
  </article>
}
