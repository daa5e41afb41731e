import ./views/woods { Woods }

view Page() {
  <main class="dark">
    <Woods/>
    <h1 class="title">"Feathers in Amber"</h1>
  </main>
}
