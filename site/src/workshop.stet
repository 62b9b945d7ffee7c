// The maker's half of the page.
import ./background { in_background }
import ./design { Films }
import ./draft
import ./edits
import ./face { Face }
import ./finishing { Finishing }
import ./masks { blank_mask }
import ./pad { Pad }
import ./pad_keys { PadKeysHelp }
import ./preview { Preview }
import ./secret { Expression }
import ./strokes
import ./toolbox { Toolbox }
import ./verdict { Verdict }
import ./wording { describe_turn }

pub view Workshop(on.play) {
  var films = Frozen.of(Films {})
  var is_weaving = true

  task weave_films {
    restart on draft.design

    @is_weaving = true
    design = draft.design
    @films = Frozen.of(await in_background(() => design.films()))
    @is_weaving = false
  }

  <div class="workshop">
    <p class="lead">
      "Draw two faces, and the stripes will bend to hide them both. Bold, simple shapes work best."
    </p>
    if draft.is_unreadable {
      <p class="alert warning">
        "Your last drawing couldn't be read. This browser will keep a copy of it if you draw another."
      </p>
    }
    <Toolbox/>
    <div class="easels" class.weaving={@is_weaving}>
      for expression in Expression.all { <Easel expression={expression} films={@films}/> }
    </div>
    <Finishing on.play={on.play()}/>
    <PadKeysHelp/>
  </div>
}

view Easel(expression: Expression, films: Frozen<Films>) {
  fn replace_with(face: Face) { edits.set_face(expression, face) }

  <article class="easel">
    <header>
      <h2>"The {expression.name} face"</h2>
      <button class="ghost small" on.click={replace_with(Face.blank())}>"Clear"</button>
      <button class="ghost small" on.click={replace_with(draft.design.face(expression).inverted())}>
        "Invert"
      </button>
      <button
        class="ghost small"
        on.click={
          replace_with(blank_mask())
          strokes.choose_brush(strokes.Brush { ..strokes.brush, is_ink: false })
        }
      >
        "Carve a mask"
      </button>
    </header>
    <figure><Pad expression={expression}/><figcaption>"Draw here"</figcaption></figure>
    <figure>
      alignment = draft.design.secret().alignment(expression)
      <div class="porthole own-colors">
        <Preview
          films={films}
          alignment={alignment}
          label="The {expression.name} face in the fans"
        />
      </div>
      <figcaption>"The fans, overlaid at {describe_turn(F64(alignment.turn))}"</figcaption>
    </figure>
    <Verdict expression={expression}/>
  </article>
}
