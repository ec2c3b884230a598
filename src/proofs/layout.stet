// Why each link on a sheet opens the right path.
part of layout

proof fn paths_are_plain(names: Names) {
  claim every _, path in names.paths { urls.is_plain(path) }
}

proof fn folders_are_plain(names: Names, target: Target) {
  claim if target is :folder(source) { urls.is_plain(folder_path(names, source)) }

  if target is :folder(source) { parts_join(naming.home_of(names, source), '/', "") }
}
