// Puts the picture on the screen. Finished paint is drawn once, on a texture that lasts, and only
// what moves is drawn at each frame.
import browser
import graphics { Frame, Sampler, Texture }
import shading { Camera2d, black, transparent }
import ./ink
import ./sheet
import ./strokes { Stroke }

const exact = Sampler { smooth: false, repeats: false, srgb: false, mipmaps: false }

// The paper as `camera` sees it, with the first `stroke_count` finished strokes on it.
data Dried { texture: Texture, camera: Camera2d, stroke_count: Size = 0 }

// An easel serves one painting, since it takes for granted that finished paint is only added to.
pub type Easel { dried: Dried? }

pub fn Easel.new() -> Easel { Easel { dried: none } }

pub fn Easel.show(
  edit self,
  canvas: HTMLCanvasElement,
  camera: Camera2d,
  finished: [Stroke],
  moving: [Stroke],
) {
  var frame = Frame.new(canvas)
  pixel_width = camera.size.x / F32(frame.width)
  below = @dry(finished, frame, camera, pixel_width)
  above = frame.render_to_texture(frame.width, frame.height, transparent, (edit pass) => {
    pass.camera = camera
    ink.draw_strokes(edit pass, moving, pixel_width)
  })

  frame.render_to_screen(black, (edit pass) => {
    pass.camera = camera
    pass.fill(pixel => {
      top = above.load(pixel.column(), pixel.row())
      color = if sheet.distance_outside(pixel.position_2d()) > 0 {
        ink.mount_at(pixel.position_2d())
      } else {
        below.load(pixel.column(), pixel.row()).rgb() * (1 - top.a) + top.rgb()
      }

      color.map(value => max(value, 0).pow(2.2))
    })
  })
}

// Adds the strokes that are new since the last frame, or starts again if the view has changed.
fn Easel.dry(
  edit self,
  finished: [Stroke],
  frame: Frame,
  camera: Camera2d,
  pixel_width: F32,
) -> Texture {
  dried = if @dried is some(kept) and kept.fits(frame, camera) {
    kept
  } else {
    bare_paper(frame, camera)
  }

  if dried.stroke_count < finished.size {
    dried.texture.redraw(none, (edit pass) => {
      pass.camera = camera
      ink.draw_strokes(edit pass, finished[dried.stroke_count..], pixel_width)
    })
  }

  @dried = Dried { ..dried, stroke_count: finished.size }
  dried.texture
}

fn Dried.fits(self, frame: Frame, camera: Camera2d) -> Bool {
  @camera == camera and @texture.width == frame.width and @texture.height == frame.height
}

fn bare_paper(frame: Frame, camera: Camera2d) -> Dried {
  texture = graphics.create_texture_by_drawing(
    frame.width,
    frame.height,
    transparent,
    sampler: exact,
    (edit pass) => {
      pass.camera = camera
      pass.fill(pixel => ink.paper_at(pixel.position_2d()))
    },
  )

  Dried { texture, camera }
}
