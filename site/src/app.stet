import ./views/stack { Stack }

view Page() {
  <main class="dark">
    <h1>"The Twisting Tower"</h1>
    <Stack/>
  </main>
}
