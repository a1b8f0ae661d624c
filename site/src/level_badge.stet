import ./rules/wear { Level }

pub view LevelBadge(level: Level, ...span) {
  <span class="level-badge" data-level={level} ...>{level.letter}</span>
}
