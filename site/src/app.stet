// The page.
import ./stage { Picture }

view Page() {
  <main>
    <Picture/>
    if stage.has_gpu == false { <p>"This page needs WebGPU."</p> }
  </main>
}
