import ./drawings/plan { Plan }
import ./rules/samples
import ./rules/survey { Survey }

view Page() {
  <main class="light finish-sage"><Plan survey={Survey(samples.family_u())} tier={:base}/></main>
}
