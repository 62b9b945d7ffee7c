// The only canvas that shows fans. All of its pixels come from `Stack.paint`.
import browser
import ./design { Films }
import ./film { Side, Stack }
import ./scene { Scene }

pub view Overlay(films: Frozen<Films>, scene: Scene, width: Side, height: Side, label: Str) {
  var surface: (CanvasRenderingContext2D, ImageData)? = none

  task paint {
    restart on films, scene, @surface is none

    (pen, image) = @surface else return
    paint_image(image, films, scene)
    pen.put_image_data(image, 0, 0)
  }

  fn attach(canvas: HTMLCanvasElement) {
    pen = canvas.get_context("2d") else return
    @surface = (pen, ImageData(width, height))
  }

  <canvas
    class="overlay"
    width={width}
    height={height}
    role="img"
    aria-label={label}
    on.mount={attach(element)}
  ></canvas>
}

fn paint_image(image: ImageData, films: Frozen<Films>, scene: Scene) {
  (back_at, front_at) = (films.back.placed(scene.back), films.front.placed(scene.front))
  stack = Stack { back: films.back, back_at, front: films.front, front_at }
  (width, height) = (image.width, image.height)
  image.data.update((edit pixels) => stack.paint(edit pixels, width, height))
}
