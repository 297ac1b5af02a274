import ./camera { Frame }
import ./design { Design }
import ./picture { Picture }
import ./scene
import ./sculpture { Sculpture }

const frame = Frame { width: 1400.0, height: 1000.0, margin: 90.0 }

view Page() {
  <main class="flow">
    <h1>"Balloon Animal Inventor"</h1>
    <Picture
      scene={scene.portrait(Sculpture(Design(:pink)), frame, camera.usual_turn)}
      role="img"
      aria-label="A balloon dog"
      style.width="100%"
    />
  </main>
}
