import ./views/map { PolderMap }

view Page() {
  <main>
    <h1>"Where the Polder Fills"</h1>
    <PolderMap/>
  </main>
}
