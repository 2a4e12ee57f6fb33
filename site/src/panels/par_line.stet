import ../rules/notebook { Notebook }
import ../rules/par

pub view ParLine(notebook: Notebook) {
  <p class="par"><span>"Par: {par.of(notebook).with_noun("check", "checks")}"</span></p>
}
