stet 55

// The scripts in test/ copy these files into new projects that have added me/fairdraw. This file
// keeps them out of the package's own checks, which couldn't find that import. Format them with
// `stet fmt importers`.
