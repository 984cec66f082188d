import ./hero { Hero }

view Page() {
  <main><Hero/></main>
}
