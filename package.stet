stet 55 sha384:26ddffcae810c9e652173bd82c143449b901fbec22662ef3d37be99e9c436ea6b13803723d2f2c6d0cbd96cded67af8a

// All that this program may access.
limits src/main.stet
  may edit args
  // Links can put the folders that lead to the reduced file anywhere, and each has to be synced.
  may read anything
  only src/folders may use system.any_path
  only src/raw_file may use src/sparse.Sparse

// These are our own few lines of C. A sandbox would need the raw file as a grant, and a grant makes a
// folder at any name that's missing, which could be where tonight's recording is about to go.
foreign src/sparse trusted
foreign src/medium trusted
