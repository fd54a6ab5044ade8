import /site/src/rules/dancers { Dancer }

// A dancer's tag, in the shape and color that they have on the floor.
pub view Badge(dancer: Dancer) {
  <span class="dancer-badge {dancer.role.name}">{dancer.tag()}</span>
}
