import ./quilt/cloth { Fabrics }
import ./quilt/quilt { Quilt }
import ./rules/patterns

view Page() {
  <Fabrics/>
  <main><Quilt family={patterns.all[0].start()} columns={6}/></main>
}
