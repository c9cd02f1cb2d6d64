import ./drawing/elevation { Elevation }

view Page() {
  <main><Elevation/></main>
}
