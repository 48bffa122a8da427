import ./rules/docket { Charge }
import ./views/stage { Stage }
import ./views/strips { Strips }

view Page() {
  <div class="court">
    <Stage/>
    <main class="desk"><Strips strips={Charge.talking.case().strips(0)}/></main>
  </div>
}
