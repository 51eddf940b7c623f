import ./stage { Stage }

view Page() {
  <main>
    <h1>"In case of samba"</h1>
    <Stage/>
  </main>
}
